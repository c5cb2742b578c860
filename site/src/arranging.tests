import test_tabs { css, open_tab }
import ./reading { open_kitchen, press }
import ./rules/fixtures { counter_of, rice, well_of }

with test_tabs

test "a pan that gets its neighbor's dish doesn't have the neighbor reported as resized" {
  tab = open_tab("/")
  press(tab, ["1A Jasmine rice"])
  tab.type("Dish", "Peanut tofu")
  expect tab.texts(css(".toast")) == []
}

test "a pan that shrinks for another of its dish is reported" {
  tab = open_kitchen([rice], [counter_of([well_of([(rice, :third), (rice, :two_thirds)])])])
  press(tab, ["1A Rice", "Two-thirds pan"])
  expect tab.is_visible("To fit the well, Rice (1B) is now a 1/3 pan.")
}
