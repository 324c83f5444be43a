// Steps that the page tests share. Each test starts on the sample, on March 1, 2027.
import test_tabs { BrowserTab, css }

pub fn log_item(tab: BrowserTab, label: Str) {
  tab.type("What's on the label?", label)
  tab.click("Log it")
}

pub fn logged_today(tab: BrowserTab) -> List<Text> { tab.texts(css("#today b")) }
