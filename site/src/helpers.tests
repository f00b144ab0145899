// What the page's tests share.
import test_tabs { BrowserTab, css, open_blank_tab, wait }

// Replaces what the browser remembers. The key isn't taken from saved.stet, since changing it there
// would lose every player's stars, and the tests should notice.
pub fn save(tab: BrowserTab, json: Str) { tab.store(:local, "one-field-every-event", json) }

// Sound would move a test to Chromium, which is slower.
pub fn open_muted(address: Str) -> BrowserTab {
  tab = open_blank_tab()
  save(tab, `{"is_muted": true}`)
  tab.visit(address)
  tab.set_frame_rate(4)
  tab
}

// Opens the page, and starts a meet with the athletes of a draw.
pub fn start(meet: Str, weather: Str = "Fair", draw: Int = 3) -> BrowserTab {
  tab = open_muted("/?draw={draw}")
  tab.click(meet)
  if weather != "Fair" { tab.click(weather) }
  tab.click("Start the meet")
  tab
}

pub fn text_of(tab: BrowserTab, selector: Str) -> Text { tab.texts(css(selector)).join(" | ") }

// The words on a station's button.
pub fn call(tab: BrowserTab, station: Str) -> Text {
  text_of(tab, ".at-{station} .call strong, .at-{station} .call small")
}

// Plays to the end as a simple marshal would, by pressing whatever is lit up. Gold comes first.
pub fn finish(tab: BrowserTab) {
  for _ in 0..300 {
    if tab.count(css(".results")) > 0 { return }
    for mood in ["go", "cooling", "measure", "fetch"] {
      for key in tab.texts(css(".call.is-{mood} kbd")) { tab.press(key) }
    }

    wait(1s)
  }

  panic("the meet didn't end")
}

// The names that are marked as chosen, on every card.
pub fn chosen(tab: BrowserTab) -> Text { text_of(tab, ".is-chosen [aria-pressed=true]") }
