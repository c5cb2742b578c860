import ./well { Well }

fn older(name: Str, spare: Int) -> Counter { Counter { name, wells: [Well.covered(:hot)], spare } }

fn ids(counters: [Counter]) -> List<Text> { identified(counters).map(it => copy it.id) }

test "an older counter gets the same id wherever it is, if its name is its own" {
  expect ids([older("Grill", 1), older("Deli", 1)])
    == ids([older("Deli", 2), older("Grill", 3)]).reversed()
}

test "older counters that share a name are never taken for each other" {
  (first, second) = (older("Grill", 1), older("Grill", 2))
  before = ids([first, second])
  expect ids([older("Deli", 1), first, second])[1..] == before
  others: List<Counter> = each([second, first], [second], [first, second, first])
  expect not ids(others).any(id => before.has(id))
}

test "of two counters with one id, the first keeps it" {
  twin = Counter { ..older("Grill", 1), id: "a" }
  expect ids([twin, twin, twin]) == ["a", "a+", "a++"]
}
