// Reads the page back, for the page tests to share.
import test_tabs { BrowserTab, css }

// Returns the labels of the pans and covers in one well, which is numbered from 1.
pub fn well(tab: BrowserTab, number: Int) -> Text {
  tab.texts(css(".slot[aria-label^='{number}'] :is(b, small, .cover-tag)")).join(" | ")
}

pub fn flags(tab: BrowserTab) -> List<Text> { tab.texts(css("#flags .about span")) }

pub fn facts(tab: BrowserTab) -> List<Text> { tab.texts(css("#inspector dd")) }
