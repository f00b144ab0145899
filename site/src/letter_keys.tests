// The letters, as they're pressed on the page. Whom each is for is tested in rules/letters.tests.
import test_tabs { BrowserTab, css, wait }
import widgets/shortcuts
import ./helpers { call, chosen, start }
import ./rules/letters { Letter }

with test_tabs

// When each athlete on a card begins their peak, in ticks.
fn peaks(tab: BrowserTab, station: Str) -> List<Text?> {
  [2, 3, 4, 5].map(row => tab.attribute(css(".at-{station} .entrant:nth-child({row}) .peak"), "x"))
}

test "a station's top letter warms up one athlete for each press, until there's nobody for it" {
  set_time_limit(120s)
  tab = start("Grand Final")
  wait(30s)
  tab.press("w")
  expect peaks(tab, "javelin") == ["360", "190", "310", "430"]
  tab.press("w")
  expect peaks(tab, "javelin") == ["360", "360", "310", "430"]
  tab.press("w")
  expect peaks(tab, "javelin") == ["360", "360", "310", "430"]
}

// Who's chosen after each press.
fn steps(tab: BrowserTab, key: Str, presses: Int) -> List<Text> {
  List.filled_by(presses, _ => {
    tab.press(key)
    chosen(tab)
  })
}

test "a middle letter steps the choice down a field event's card, and a bottom one fetches" {
  set_time_limit(120s)
  tab = start("Grand Final")
  wait(30s)
  expect steps(tab, "s", 5) == ["Chen", "Castro", "Tam", "Lund", ""]
  expect steps(tab, "d", 4) == ["Ortiz", "Novak", "Varga", ""]
  expect steps(tab, "g", 1) == [""] and call(tab, "track") == "Fetch Moreau | Away at the long jump"
  tab.press("b")
  expect call(tab, "track") == "Waiting for Moreau | On the way"
  expect steps(tab, "s", 1) == ["Chen"] and steps(tab, "c", 1) == [""]
  expect call(tab, "javelin") == "Castro is held | Chen is due through"
}

test "the letters do nothing in a pause, or with Ctrl, Alt or Meta" {
  set_time_limit(120s)
  tab = start("Grand Final")
  wait(30s)
  before = (peaks(tab, "javelin"), call(tab, "javelin"))
  tab.press("p")
  for key in ["w", "s", "c"] { tab.press(key) }
  tab.press("p")
  for modifier in ["ctrl", "alt", "meta"] {
    for key in ["w", "s", "c"] { tab.press("{modifier}+{key}") }
  }

  expect (peaks(tab, "javelin"), call(tab, "javelin")) == before and chosen(tab) == ""
  expect steps(tab, "s", 1) == ["Chen"]
}

// A tab can't turn Caps Lock on, so this is the event that a browser would send.
test "Caps Lock makes no difference to a letter" {
  var listener = shortcuts.Listener()
  listed = [shortcuts.Command { id: Letter.top, label: "Warm up", keys: Letter.top.key(2) }]
  expect listener.press(KeyEvent { key: "W", code: "KeyW" }, listed) == Letter.top
}

test "a letter that's held down counts once" {
  tab = start("Club Night")
  tab.key_down("a")
  tab.key_repeat("a")
  tab.key_up("a")
  expect chosen(tab) == "Moreau"
}

test "at Club Night the track has the fourth station's letters, and the fifth's do nothing" {
  set_time_limit(120s)
  tab = start("Club Night")
  tab.press("4")
  wait(48s)
  for key in ["t", "g", "b", "f", "v"] { tab.press(key) }
  expect tab.is_visible("Warm up Lund for the 400 m") and chosen(tab) == ""
  tab.press("r")
  expect peaks(tab, "track")[1] == "540"
}
