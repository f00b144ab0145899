import test_tabs { BrowserTab, css, open_tab }
import ../helpers { text_of }

with test_tabs

fn picked_weather(tab: BrowserTab) -> Text { text_of(tab, ".weather [aria-pressed=true]") }

test "the briefing starts at Fair, unless the address names another weather" {
  (address, weather) = each(
    ("/", "Fair"),
    ("/?weather=snow", "Fair"),
    ("/?weather=", "Fair"),
    ("/?weather=windy", "Windy"),
    ("/?draw=3&weather=stormy", "Stormy"),
  )

  tab = open_tab(address)
  tab.click("Club Night")
  expect text_of(tab, ".weather button") == "Fair | Windy | Stormy"
  expect picked_weather(tab) == weather
}

test "the briefing explains the weather that's picked, which is fixed once the meet starts" {
  tab = open_tab("/?draw=13")
  tab.click("Club Night")
  expect text_of(tab, ".weather p").starts_with("Calm and dry.")
  tab.click("Windy")
  gusts = text_of(tab, ".weather p")
  expect gusts.starts_with("A gust of 5 s comes at 14:08, and then every 20 s.")
  expect not gusts.contains("Lightning") and tab.is_visible("Club Night: finish by 15:30")
  tab.click("Stormy")
  expect text_of(tab, ".weather p").starts_with("{gusts} Lightning stops play from 14:49 to 15:04")
  expect tab.is_visible("Club Night: finish by 15:45")
  tab.click("Start the meet")
  tab.click("Pause")
  expect tab.count(css(".weather")) == 0
  expect text_of(tab, ".clock small, .timetable .close") == "105 min left | Close 15:45"
}

test "picking the weather keeps the athletes of a random draw" {
  tab = open_tab("/")
  tab.click("Grand Final")
  names = text_of(tab, ".name")
  tab.click("Stormy")
  expect text_of(tab, ".name") == names and picked_weather(tab) == "Stormy"
}
