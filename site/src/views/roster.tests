// In draw 3 of Club Night, Moreau's first throw is the big one, at 65.28 m, and her peak is from
// tick 30 to 123. Chen starts at the javelin, and is in the high jump too.
import test_tabs { BrowserTab, css, wait }
import ../helpers { call, chosen, start, text_of }

with test_tabs

fn first_row(selector: Str) -> Text { ".station.at-hammer .entrant:nth-child(2) {selector}" }

fn span_of(tab: BrowserTab, selector: Str) -> (Text?, Text?) {
  (tab.attribute(css(selector), "x"), tab.attribute(css(selector), "width"))
}

test "a row shows the peak, the sparkle, and then the attempt that was taken" {
  tab = start("Club Night")
  expect text_of(tab, ".at-hammer .name") == "Moreau | Holm | Ortiz"
  expect span_of(tab, first_row(".peak")) == ("30", "93")
  expect tab.count(css(first_row(".sparkle"))) == 1 and tab.count(css(".at-javelin .sparkle")) == 0
  wait(4s)
  tab.press("1")
  wait(4s)
  expect tab.count(css(first_row(".sparkle"))) == 0 and tab.count(css(first_row(".best"))) == 0
  expect tab.attribute(css(first_row(".dots")), "aria-label") == "1 of 2 taken"
  tab.press("1")
  wait(3s)
  expect text_of(tab, first_row(".best")) == "65.28" and tab.count(css(first_row(".at-peak"))) == 1
}

test "the lanes slide with the clock" {
  tab = start("Club Night")
  wait(5100ms)
  expect tab.attribute(css(first_row(".lane g")), "transform") == "translate(-51 0)"
}

test "a throw shows in the station lanes of the events that share its ground" {
  tab = start("Club Night")
  tab.press("1")
  expect tab.count(css(".at-javelin .taken")) == 1 and tab.count(css(".at-high_jump .taken")) == 0
  expect span_of(tab, ".at-javelin .taken").0 == "0"
}

test "an athlete is fetched from one event for the other, and can be fetched back" {
  tab = start("Club Night")
  expect not tab.is_visible("Fetch Chen for the javelin")
  tab.click("Fetch Chen for the high jump")
  expect not tab.is_visible("Fetch Chen for the high jump")
  expect call(tab, "hammer") == "Moreau is held | Chen is due through"
  expect call(tab, "javelin").starts_with("Banda is held")
  wait(7s)
  expect call(tab, "high_jump").starts_with("Wave in Chen")
  expect tab.is_visible("Fetch Chen for the javelin")
}

test "warming up is offered once a peak has passed, and brings another in six seconds" {
  tab = start("Club Night")
  wait(12s)
  expect not tab.is_visible("Warm up Moreau for the hammer")
  wait(1s)
  tab.click("Warm up Moreau for the hammer")
  expect not tab.is_visible("Warm up Moreau for the hammer")
  expect span_of(tab, first_row(".peak")) == ("190", "93")
}

test "an athlete at their peak goes before one who's been waiting longer" {
  tab = start("Club Night")
  wait(14s)
  expect call(tab, "hammer") == "Wave in Moreau | Cooling: 93% warm"
  wait(2s)
  expect call(tab, "hammer") == "Wave in Holm | At a peak for 7 s more"
}

test "the gun is marked at its time, and stays three seconds off while the race is held" {
  set_time_limit(120s)
  tab = start("Club Night")
  expect span_of(tab, ".station-lane .gun") == ("398", "4")
  tab.press("4")
  wait(42s)
  expect span_of(tab, ".station-lane .gun") == ("449", "4")
}

// The runners are called back from their marks, and the race is released before they've sat down.
test "the gun goes where it was marked when the race was released" {
  set_time_limit(120s)
  tab = start("Club Night")
  wait(39s)
  tab.press("4")
  tab.press("4")
  marked = span_of(tab, ".station-lane .gun")
  wait(5s)
  expect call(tab, "track").starts_with("The 400 m is on")
  expect span_of(tab, ".station-lane .gun") == marked
}

test "a click on a name chooses who throws next, and the choice ends with the throw" {
  set_time_limit(120s)
  tab = start("Grand Final")
  wait(30s)
  expect call(tab, "javelin") == "Wave in Chen | Cooling: 46% warm" and chosen(tab) == ""
  tab.click("Choose Castro for the javelin")
  expect call(tab, "javelin") == "Wave in Castro | Cooling: 84% warm" and chosen(tab) == "Castro"
  tab.press("2")
  expect call(tab, "javelin").starts_with("Castro is throwing") and chosen(tab) == ""
  expect tab.attribute(css(".at-javelin .entrant:nth-child(2) .dots"), "aria-label")
    == "0 of 3 taken"
  wait(6s)
  tab.press("2")
  wait(5s)
  expect text_of(tab, ".at-javelin .entrant:nth-child(3) .best") == "52.07"
  tab.click("Choose Castro for the javelin")
  expect chosen(tab) == ""
}

test "a choice comes before an athlete at a peak, until it's dropped" {
  set_time_limit(120s)
  tab = start("Grand Final")
  wait(30s)
  tab.click("Choose Castro for the javelin")
  wait(2s)
  expect call(tab, "javelin").starts_with("Wave in Castro")
  expect text_of(tab, ".sign.at-javelin text:not(.key)") == "Cooling"
  tab.click("Choose Castro for the javelin")
  expect call(tab, "javelin").starts_with("Wave in Tam | At a peak") and chosen(tab) == ""
  expect text_of(tab, ".sign.at-javelin text:not(.key)") == "Go!"
}

test "an athlete is chosen only where she is, and only until she's fetched away" {
  set_time_limit(120s)
  tab = start("Grand Final")
  wait(30s)
  before = tab.screen()
  tab.click("Choose Chen for the high jump")
  expect tab.screen() == before and chosen(tab) == ""
  tab.click("Choose Chen for the javelin")
  expect chosen(tab) == "Chen"
  tab.click("Fetch Chen for the high jump")
  expect chosen(tab) == "" and call(tab, "javelin") == "Castro is held | Chen is due through"
}

test "nobody goes in place of a chosen athlete who's held" {
  set_time_limit(120s)
  tab = start("Club Night")
  wait(40s)
  expect call(tab, "javelin").starts_with("Park is held")
  tab.click("Choose Banda for the javelin")
  expect call(tab, "javelin").starts_with("Banda is held")
  tab.press("2")
  expect tab.count(css(".at-javelin .is-taken")) == 0
  wait(3s)
  expect call(tab, "javelin").starts_with("Wave in Banda")
}

// Moreau goes stone cold at 37.3 s, and Holm at 47.9 s.
test "a row counts down to a withdrawal that a choice has taken off the button" {
  set_time_limit(120s)
  tab = start("Club Night")
  wait(30s)
  tab.click("Choose Ortiz for the hammer")
  wait(7s)
  expect tab.count(css(".countdown")) == 0
  wait(8s)
  expect call(tab, "hammer").starts_with("Wave in Ortiz")
  expect text_of(tab, first_row(".countdown")) == "8 s"
  expect tab.count(css(".at-hammer .countdown")) == 1
  wait(7s)
  expect text_of(tab, first_row(".countdown")) == "1 s"
  wait(250ms)
  expect text_of(tab, first_row(".standing")) == "Withdrew"
  expect tab.count(css(first_row(".countdown"))) == 0 and chosen(tab) == "Ortiz"
}

test "a countdown goes away with an attempt, or with a fresh warm-up" {
  set_time_limit(120s)
  remedy = each(css(".at-hammer .call"), "Warm up Moreau for the hammer")
  tab = start("Club Night")
  wait(37500ms)
  expect text_of(tab, first_row(".countdown")) == "15 s"
  tab.click(remedy)
  expect tab.count(css(first_row(".countdown"))) == 0
}

// The runners go stone cold at 73.3 s, 72.5 s, 74.9 s and 74 s.
test "a runner who's left cold in a held race has a countdown too" {
  set_time_limit(120s)
  tab = start("Club Night")
  tab.press("4")
  wait(75s)
  expect text_of(tab, ".at-track .countdown") == "14 s | 13 s | 15 s | 14 s"
}

// The letter that one kind of button shows on each row of a card of four.
fn letters_on(tab: BrowserTab, station: Str, errand: Str) -> List<Text> {
  [2, 3, 4, 5].map(row => text_of(tab, ".at-{station} .entrant:nth-child({row}) .{errand} kbd"))
}

test "a letter shows on the button that it would press, and moves on when it's pressed" {
  set_time_limit(120s)
  tab = start("Grand Final")
  wait(30s)
  expect letters_on(tab, "high_jump", "fetch") == ["", "", "", "C"]
  expect letters_on(tab, "track", "fetch") == ["", "", "", "B"]
  expect letters_on(tab, "javelin", "warm") == ["W", "", "", ""]
  tab.press("w")
  expect letters_on(tab, "javelin", "warm") == ["", "W", "", ""]
  tab.press("w")
  expect letters_on(tab, "javelin", "warm") == ["", "", "", ""]
}

// How many of each card's lanes show this, of the five that each card has in the Grand Final.
fn lanes_with(tab: BrowserTab, band: Str) -> List<Int> {
  ["hammer", "javelin", "high_jump", "long_jump", "track"].map(station => {
    tab.count(css(".at-{station} .lane:has({band})"))
  })
}

test "gusts show in the javelin's and the long jump's lanes, and the storm in every card's" {
  (weather, gusty, stormy) = each(("Fair", 0, 0), ("Windy", 5, 0), ("Stormy", 5, 5))
  tab = start("Grand Final", weather: weather)
  expect lanes_with(tab, ".gust") == [0, gusty, 0, gusty, 0]
  expect lanes_with(tab, ".storm") == List.filled(5, stormy)
}

test "the lanes show a gust, the storm and the gun that it puts off at their times" {
  tab = start("Club Night", weather: "Stormy")
  expect span_of(tab, ".at-javelin .station-lane .gust") == ("80", "50")
  expect span_of(tab, first_row(".storm")) == ("490", "150")
  expect span_of(tab, ".station-lane .gun") == ("668", "4")
  wait(12s)
  expect span_of(tab, ".at-javelin .station-lane .gust:first-child") == ("80", "50")
  expect span_of(tab, ".at-javelin .station-lane .gust:nth-child(2)") == ("280", "50")
}
