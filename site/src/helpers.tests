// What the page's tests share.
import test_tabs { BrowserTab, css, open_tab }

// Opens the page, and starts a meet with the athletes of draw 3.
pub fn start(meet: Str) -> BrowserTab {
  tab = open_tab("/?draw=3")
  tab.set_frame_rate(4)
  tab.click(meet)
  tab.click("Start the meet")
  tab
}

pub fn text_of(tab: BrowserTab, selector: Str) -> Text { tab.texts(css(selector)).join(" | ") }

// The words on a station's button.
pub fn call(tab: BrowserTab, station: Str) -> Text {
  text_of(tab, ".at-{station} .call strong, .at-{station} .call small")
}
