import test_tabs { css, open_tab }

with test_tabs

test "the main line's mistakes are listed, and marked on the pans that they harm" {
  tab = open_tab("/")
  expect tab.texts(css("#flags .about span")) == [
    "The spoon from Peanut tofu (1B) carries soy and peanut over Jasmine rice (1A).",
    "The spoon from Garlic shrimp (3C) carries milk and crustacean over Broccoli (3A).",
    "The spoon from Garlic shrimp (3C) carries milk and crustacean over Carrots (3B).",
    "Carrots (3B) would outstay its 2 h limit. Discard it at 1:00 pm.",
  ]
  expect tab.count(css(".slot .allergen")) == 3 and tab.count(css(".slot .outstays")) == 1
  expect tab.count(css("[aria-label='3B Carrots'] .flag-icon")) == 2
  expect tab.count(css("[aria-label='3C Garlic shrimp'] .flag-icon")) == 0
}

test "risky paths are always drawn, and others when they're asked for" {
  tab = open_tab("/")
  expect tab.count(css(".spoon-path")) == 2
  for from in ["1B", "3C"] { expect tab.count(css(".allergen[data-from='{from}']")) == 1 }
  tab.click("3A Broccoli")

  // The middle well is straight ahead. The pan's middle is 88 mm back, and the plate is 140 in
  // front.
  expect tab.attribute(css(".harmless .trace"), "d") == "M0.0,-59.7 L0.0,101.2"
  tab.click("All spoon paths")
  expect tab.count(css(".spoon-path")) == 11
}

test "a flag leads to the pan that causes it" {
  tab = open_tab("/")
  tab.click(css("#flags li:first-child .about"))
  expect tab.attribute("1B Peanut tofu", "aria-pressed") == "true"
}
