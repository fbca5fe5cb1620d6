// Steps and questions that the page tests share.
import test_tabs { BrowserTab, css }

pub fn tile(name: Str) -> Text { css(".plan .tile[aria-label^='{name},']") }

pub fn lay(tab: BrowserTab, name: Str, material: Str) {
  tab.click(tile(name))
  tab.click(material)
}

// What the plan draws on a tile.
pub fn flooring(tab: BrowserTab, name: Str) -> Text? {
  tab.attribute(css(".plan .tile[aria-label^='{name},'] .flooring"), "data-material")
}

pub fn selected(tab: BrowserTab) -> Text {
  tab.texts(css(".plan .tile[aria-current] text")).join(" ")
}
