// What the page shows when a line is set before it opens.
import test_tabs { BrowserTab, css, open_tab }
import ./reading { press }

with test_tabs

// The sample counters' sheets, as the page showed them before a line could be set out early.
const sheets_before: [u8] = embed "sheets_before.txt"

fn sample_sheets(tab: BrowserTab) -> Text {
  var text = ""
  for name in ["Main line", "Salad bar", "Taco night", "Breakfast"] {
    press(tab, [name])
    for line in tab.texts(css("#sheet :is(h2, h3, p, li, tr)")) { text.add("{line}\n") }
  }

  text
}

test "a counter that isn't set out early has the sheet that it had before" {
  expect sample_sheets(open_tab("/")) == sheets_before.utf8_lossy()
}
