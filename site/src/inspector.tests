import test_tabs { css, open_tab }
import ./reading { facts, flags, well }

with test_tabs

test "a selected pan shows what it holds and how it will fare" {
  tab = open_tab("/")
  tab.click("1B Peanut tofu")

  // 90% of 4.3, 6.7 and 10 quarts, in portions of 5 ounces.
  expect tab.texts(css(".depths span")) == ["24 portions", "38 portions", "57 portions"]

  // 22% of 420 students is 92. The 38th comes 69 minutes in, and the 76th 47 minutes later.
  expect facts(tab) == [
    "soy and peanut",
    "Jasmine rice (1A)",
    "92 portions of 5 fl oz, from 3 pans",
    "in 47 min at the fastest",
    "2 h",
  ]
}

test "a smaller pan gets a cover, and a neighbor that has to change is reported" {
  tab = open_tab("/")
  tab.click("1A Jasmine rice")
  tab.click("Quarter pan")
  expect well(tab, 1)
    == "Jasmine rice | 1A · 1/4 × 4 in | 1/4 cover | Peanut tofu | 1C · 1/2 × 4 in"
  expect tab.count(css(".toast")) == 0
  tab.click("Two-thirds pan")
  expect tab.is_visible("To fit the well, Peanut tofu (1B) is now a 1/3 pan.")
  tab.click("Full pan")
  expect tab.is_visible("There isn't room for that in this well. Take a pan out first.")
  expect well(tab, 1) == "Jasmine rice | 1A · 2/3 × 4 in | Peanut tofu | 1B · 1/3 × 4 in"
}

test "the flags follow a new depth, a new dish and a removal" {
  tab = open_tab("/")
  tab.click("3B Carrots")
  tab.click("2½ in deep")
  expect flags(tab).size == 5
  tab.click("1B Peanut tofu")
  tab.type("Dish", "Taco beef")
  tab.click("3C Garlic shrimp")
  tab.click("Remove")
  expect flags(tab) == [
    "The spoon from Meatballs (4B) carries egg and wheat / gluten over Roast chicken (4A).",
    "The spoon from Feta (5B) carries milk over Tomatoes (5A).",
    "Taco beef (1B) isn't vegan, and its spoon passes over Jasmine rice (1A).",
  ]
}
