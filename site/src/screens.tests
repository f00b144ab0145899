// What can be seen and read on screens of each size. The questions here ask about the window as it
// is, so a test resizes it first.
import test_tabs { BoundingBox, BrowserTab, css, open_tab, wait }
import ./helpers { call, start, text_of }
import ./rules/events { Event }
import ./rules/fixtures { wait_for_result }
import ./rules/meet { Meet }
import ./rules/programme { Programme, starts }
import ./rules/warm_up { second }
import ./rules/weather { Weather }

with test_tabs

type Screen = (Int, Int)

const upright_phone: Screen = (390, 700)
const sideways_phones: List<Screen> = [(667, 375), (750, 342), (844, 390)]

const large_screens: List<Screen> = [
  (1024, 768), (1200, 720), (1280, 720), (1280, 900), (1366, 768),
]

const all_screens: List<Screen> = [upright_phone, (740, 300)] + sideways_phones + large_screens

fn resize(tab: BrowserTab, screen: Screen) { tab.resize(screen.0, screen.1) }

fn is_within(inner: BoundingBox, outer: BoundingBox) -> Bool {
  inner.x >= outer.x
    and inner.y >= outer.y
    and inner.x + inner.width <= outer.x + outer.width
    and inner.y + inner.height <= outer.y + outer.height
}

fn is_on(screen: Screen, box: BoundingBox) -> Bool {
  is_within(box, BoundingBox { x: 0.0, y: 0.0, width: F64(screen.0), height: F64(screen.1) })
}

// How many of these are wholly in view.
fn count_in_view(tab: BrowserTab, screen: Screen, selector: Str) -> Int {
  tab.bounding_boxes(css(selector)).count(box => is_on(screen, box))
}

// The apron is the outermost part of the stadium, and the arena cuts off what's beyond its edges.
fn is_stadium_whole(tab: BrowserTab, screen: Screen) -> Bool {
  (apron, arena) = (tab.bounding_box(css(".apron")), tab.bounding_box(css(".arena")))
  is_within(apron, arena) and is_on(screen, arena) and apron.width >= 180.0
}

// The line that marks the present is 15% of the way along a lane, and four pixels wide with its
// outline.
fn present_line(lane: BoundingBox) -> BoundingBox {
  BoundingBox { ..lane, x: lane.x + 0.15 * lane.width - 2.0, width: 4.0 }
}

fn is_present_uncovered(tab: BrowserTab) -> Bool {
  if tab.count(css(".errand:not([hidden])")) == 0 { return true }
  errands = tab.bounding_boxes(css(".errand"))
  lines = tab.bounding_boxes(css(".entrant .lane")).map(present_line)
  not lines.any(line => errands.any(errand => errand.overlaps(line)))
}

// Whether each button's label and note are inside it, with nothing cut off.
fn are_buttons_whole(tab: BrowserTab) -> Bool {
  buttons = tab.bounding_boxes(css(".call"))
  for part in [".call strong", ".call small"] {
    if tab.overflows_horizontally(css(part)) { return false }
    for i, words in tab.bounding_boxes(css(part)) {
      if not is_within(words, buttons[i]) { return false }
    }
  }

  true
}

// By these times there are errands, countdowns, withdrawals and a result. In bad weather, the
// buttons are about a gust at 30 s, and about the storm at 50 s.
test "on any phone, in every meet and weather, all that's played with is in view and uncovered" {
  set_time_limit(240s)
  (meet, stations) = each(("Club Night", 4), ("County Championships", 5), ("Grand Final", 5))
  tab = start(meet, weather: each("Fair", "Windy", "Stormy"))
  for pause in [30s, 20s, 5s] {
    wait(pause)
    for screen in [upright_phone] + sideways_phones {
      resize(tab, screen)
      parts = ".station, .call, .entrant"
      expect count_in_view(tab, screen, parts) == tab.count(css(parts))
      expect count_in_view(tab, screen, ".call") == stations and are_buttons_whole(tab)
      expect is_stadium_whole(tab, screen) and is_present_uncovered(tab)
      if screen == upright_phone {
        stadium = tab.bounding_box(css(".stadium"))
        expect stadium.width == 390.0 and stadium.height >= 160.0
      }

      rows = tab.bounding_boxes(css(".entrant"))
      expect tab.bounding_boxes(css(".entrant > :last-child"))
        .all(part => { rows.any(row => is_within(part, row)) })

      expect not tab.overflows_horizontally(css("html, header, .station-lane small, .who, .errand"))
    }
  }
}

// This phone is too tall for its cards to be packed tightly.
test "the largest meet fits a tall phone, with every station's button on the screen" {
  tall_phone: Screen = (390, 844)
  tab = start("Grand Final")
  resize(tab, tall_phone)
  expect not tab.overflows_horizontally(css("html, .cards"))
  expect count_in_view(tab, tall_phone, ".call") == 5
}

test "on a phone held sideways, the Grand Final's buttons, rows and stadium are all in view" {
  set_time_limit(120s)
  tab = start("Grand Final")
  wait(20s)
  for screen in sideways_phones {
    resize(tab, screen)
    expect count_in_view(tab, screen, ".call") == 5 and count_in_view(tab, screen, ".entrant") == 20
    expect is_stadium_whole(tab, screen)
    expect text_of(tab, ".at-track .call strong") == "Fetch Moreau"
  }
}

test "at any width the letters show just where the numbers do, and the present isn't covered" {
  set_time_limit(120s)
  tab = start("Grand Final")
  wait(30s)
  for (width, has_keys) in [
    (360, false), (390, false), (496, false), (961, false), (1180, true), (1920, true),
  ] {
    tab.resize(width, 700)
    expect tab.is_visible(css(".at-high_jump .call kbd")) == has_keys
    expect tab.is_visible(css(".at-high_jump .warm kbd")) == has_keys
    expect tab.is_visible(css(".at-high_jump .fetch kbd")) == has_keys
    expect tab.is_visible("Fetch Chen for the high jump")
    expect tab.is_visible("Warm up Chen for the high jump")

    present = present_line(tab.bounding_box(css(".at-high_jump .entrant:last-child .lane")))
    for button in tab.bounding_boxes(css(".at-high_jump .entrant:last-child .errand")) {
      expect button.x >= present.x + present.width
    }
  }
}

test "a button says the whole of why a thrower is held" {
  set_time_limit(120s)
  tab = start("County Championships")
  wait(15s)
  expect call(tab, "long_jump").starts_with("Wave in Moreau")
  tab.press("4")
  wait(5s)
  tab.press("4")
  expect call(tab, "hammer") == "Ortiz is held | The long jump measurer is due through"
  for screen in all_screens {
    resize(tab, screen)
    expect are_buttons_whole(tab)
  }
}

test "the title's stars, and the briefing in any weather, fit a short phone without scrolling" {
  tab = open_tab("/")
  resize(tab, upright_phone)
  expect count_in_view(tab, upright_phone, ".meet, .stars") == 3 + 9
  tab.click("County Championships")
  for weather in ["Windy", "Stormy", "Fair"] {
    tab.click(weather)
    briefing = tab.bounding_box(css(".briefing"))
    expect is_on(upright_phone, briefing)
    for box in tab.bounding_boxes(css(".briefing h2, .briefing p, .briefing button")) {
      expect box.y >= briefing.y and box.y + box.height <= briefing.y + briefing.height
    }
  }
}

test "the briefing explains choosing and the letters, and fits a short phone" {
  tab = start("Grand Final")
  resize(tab, upright_phone)
  tab.click("Pause")
  for words in [
    "Choose who's next.",
    "Under the 1 on QWERTY, Q warms up, A chooses and Z fetches",
    "R F V and T G B",
  ] {
    expect tab.has_text(css(".briefing"), words)
  }

  expect is_on(upright_phone, tab.bounding_box(css(".briefing")))
  expect is_on(upright_phone, tab.bounding_box("Resume"))
}

// Whether a paragraph has all of these words, in view and clear of everything that's pressed. The
// announcer's screen doesn't count, since it may be hidden, and its lines push each other out.
fn can_read(tab: BrowserTab, screen: Screen, words: [Str]) -> Bool {
  text = tab.texts(css("p:not(aside p)")).first_where(it => words.all(word => it.contains(word)))
  target = css("p:not(aside p)", text: text else return false)
  box = tab.bounding_box(target)
  is_on(screen, box)
    and not tab.overflows_horizontally(target)
    and not tab.bounding_boxes(css("button, .entrant, .sign")).any(other => other.overlaps(box))
}

// Lets the clock run to a tenth of a second before a result, and then looks from that result on.
fn expect_result_after(tab: BrowserTab, time: Duration, screen: Screen, words: [Str]) {
  resize(tab, screen)
  wait(Duration.from_ms(time.ms() / 1000 * 1000 - 1000))
  tab.set_frame_rate(50)
  wait(Duration.from_ms(time.ms() % 1000 + 940))
  expect not can_read(tab, screen, words)
  for pause in [100ms, 1s, 1s, 1s] {
    wait(pause)
    expect can_read(tab, screen, words)
  }
}

test "on a phone, a winner who takes no lap is named with her time, though the storm comes next" {
  set_time_limit(120s)
  tab = start("Grand Final", weather: "Stormy")
  wait(29s)
  tab.click("Fetch Moreau for the 400 m")
  expect_result_after(tab, 19_700ms, upright_phone, ["Rossi", "51.25"])
  expect text_of(tab, "aside .at-weather p").starts_with("Lightning!")
  expect tab.count(css(".winners-flag")) == 0
}

test "with no announcer's screen, a race's result can be read, and its lap is still announced" {
  set_time_limit(120s)
  screen: Screen = each((1024, 768), (1280, 900))
  tab = start("County Championships")
  expect_result_after(tab, 54_700ms, screen, ["Diallo", "2:00.93"])
  expect text_of(tab, "aside .at-track p").contains("Diallo takes a lap of honour.")
}

test "on a phone held sideways, a shared lap leaves both winners and their time in view" {
  set_time_limit(120s)
  screen: Screen = each((750, 342), (740, 300))
  tab = start("County Championships", draw: 87)
  expect_result_after(tab, 54_900ms, screen, ["Chen", "Lund", "2:01.29"])
}

test "on a phone, the mile's result can be read, and its winner takes her lap" {
  set_time_limit(120s)
  tab = start("Grand Final")
  wait(29s)
  tab.click("Fetch Moreau for the 400 m")
  expect_result_after(tab, 96_100ms, upright_phone, ["Haddad", "4:28.19"])
  expect text_of(tab, "aside .at-track p").contains("Haddad takes a lap of honour.")

  // She carries her flag until she's round, at 140.1 s.
  wait(11_900ms)
  expect tab.count(css(".winners-flag")) == 1
  wait(100ms)
  expect tab.count(css(".winners-flag")) == 0
}

// The surname and the time of each runner who's placed first.
fn winners_and_times(meet: Meet, race: Event) -> List<Text> {
  var words = List<Text>()
  for line, place in meet.cards[race].places() {
    if place != 1 { continue }
    time = meet.cards[race].best(line) else panic("a winner has a time")
    words.extend([meet.athlete_on(race, line).surname, race.figures(time)])
  }

  words
}

// The rules are run beside the page, to say who wins and when. Draw 1632 has two winners with long
// names, and draw 39812 has three.
test "on every screen, each race's winners and their time can be read for three seconds" {
  set_time_limit(120s)
  (programme, weather, draw): (Programme, Weather, Int) = each(
    (Programme.club_night, Weather.fair, 1632),
    (Programme.club_night, Weather.windy, 39_812),
    (Programme.county, Weather.stormy, 5),
    (Programme.grand_final, Weather.fair, 8),
  )

  tab = start(programme.title, weather: weather.title, draw: draw)
  tab.set_frame_rate(10)
  var meet = Meet(programme, draw, weather: weather), shown = 0
  for due in starts(programme) {
    race = Event.race(due.race)
    _ = wait_for_result(edit meet, race)
    words = winners_and_times(meet, race)
    expect not words.is_empty()

    // A frame may be a tick behind the test's clock.
    for time in [meet.now() + 1, meet.now() + 3 * second + 1] {
      wait(100ms * (time - shown))
      shown = time
      if tab.count(css(".results")) > 0 { return }
      for screen in all_screens {
        resize(tab, screen)
        expect can_read(tab, screen, words)
      }
    }
  }
}

test "a result makes the top bar no taller, even when three share the win" {
  set_time_limit(120s)
  tab = start("Club Night", draw: 39_812)
  var arena_tops = List<F64>()
  for screen in all_screens {
    resize(tab, screen)
    arena_tops.push(tab.bounding_box(css(".arena")).y)
  }

  wait(53s)
  expect text_of(tab, ".race-result") == "400 m: Won by Chen and Marsh and Haddad with 51.15 s"
  for i, screen in all_screens {
    resize(tab, screen)
    expect tab.bounding_box(css(".arena")).y == arena_tops[i] and are_buttons_whole(tab)
  }
}
