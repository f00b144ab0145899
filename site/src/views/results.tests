// The marks here are worked out from what the athletes of draw 3 have in them.
import test_tabs { BrowserTab, becomes_true, css, open_tab, wait }
import ../helpers { finish, open_muted, save, start, text_of }
import ../rules/assistant
import ../rules/fixtures
import ../rules/weather { Weather }

with test_tabs

fn rows_of(tab: BrowserTab, event: Str) -> List<Text> {
  rows = "section[aria-label='{event}'] tbody tr"
  List.filled_by(tab.count(css(rows)), i => text_of(tab, "{rows}:nth-of-type({i + 1}) td"))
}

test "a whole meet ends in a results sheet, and can be run again" {
  set_time_limit(240s)
  tab = start("Club Night")

  // This rushes Moreau's best effort.
  tab.press("1")
  finish(tab)

  expect text_of(tab, "h1") == "A day to remember"
  expect text_of(tab, ".goals li > span:last-child")
    == "Everyone had every attempt | Ended at 15:28, 2 min early | 10 of a possible 13"
  expect tab.count(css(".thanks li")) == 10 and tab.count(css(".goals .is-earned")) == 3
  expect text_of(tab, ".thanks li:first-child") == "Nia Holm hammer, 64.95 m"

  expect rows_of(tab, "Hammer") == [
    "1 | Nia Holm | 64.95 | 62.02 | 64.95 | Personal best in round 1, beating 64.06 m",
    "2 | Luz Ortiz | 64.69 | 61.52 | 64.69 | Personal best in round 1, beating 63.68 m",
    "3 | Vera Moreau | 62.92 early | 61.70 late | 62.92 | Could have had 65.28 m in round 1, but was rushed",
  ]
  expect rows_of(tab, "Javelin")[2].starts_with("3 | Zoe Park | X | 56.76 | 56.76 |")

  // All three clear 1.87 m. The next best mark puts Berg last, and can't separate the others.
  expect rows_of(tab, "High jump").map(row => row.cut_text(" | Personal").0) == [
    "1 | Amara Castro | 1.81 | 1.87 | 1.87",
    "1 | Thea Chen | 1.87 | 1.81 | 1.87",
    "3 | Bea Berg | 1.87 | 1.79 | 1.87",
  ]
  expect text_of(tab, ".tie") == text_of(tab, "section[aria-label='High jump'] .tie")
  expect text_of(tab, ".tie")
    == "Tied on their best, so the next best settled it: Amara Castro (1.87, 1.81), Thea Chen (1.87, 1.81), Bea Berg (1.87, 1.79)."
  expect rows_of(tab, "400 m")[0] == "1 | Esme Tam | 51.83 | Personal best, beating 52.40 s"
  expect rows_of(tab, "400 m")[3]
    == "4 | Greta Novak | 52.55 early | Could have had 51.41 s, but was rushed"
  expect text_of(tab, ".event header p")
    == "With perfect timing, Vera Moreau would have won. | With perfect timing, Greta Novak would have won."

  tab.click("Same athletes again")
  expect text_of(tab, ".at-hammer .name") == "Moreau | Holm | Ortiz"
  expect text_of(tab, ".clock strong, .to-come") == "14:00 | 22 attempts to go"
  expect tab.count(css("aside li")) == 0

  tab.reload()
  expect tab.attribute(css("#stars-club_night"), "aria-label") == "3 of 3 stars"
  expect text_of(tab, ".is-suggested strong") == "County Championships"
}

test "a marshal who does nothing but hold the race loses everyone, and is told so" {
  set_time_limit(240s)
  tab = start("Club Night")
  save(tab, `{"stars": {"club_night": 2}, "is_muted": true}`)
  tab.press("4")
  wait(60s)
  expect text_of(tab, ".at-hammer .standing") == "Withdrew"

  // By now Moreau and Berg have each given up two attempts, and Chen has given up four.
  expect text_of(tab, ".to-come") == "14 attempts to go"
  expect tab.is_visible("Vera Moreau has gone cold, and withdraws.")
  wait(35s)

  expect text_of(tab, "h1") == "One to forget" and tab.count(css(".is-earned")) == 0
  expect text_of(tab, ".goals li:first-child > span:last-child") == "13 withdrawals"
  expect text_of(tab, ".thanks p").starts_with("Everyone had a personal best in them")
  expect rows_of(tab, "Hammer")[0]
    == "– | Vera Moreau withdrew | – | – | No mark | Withdrew with 65.28 m still to come"

  tab.click("On to the County Championships")
  expect tab.is_visible("County Championships: finish by 16:20")

  // A worse run doesn't take away the stars of a better one.
  tab.click("Back")
  expect tab.attribute(css("#stars-club_night"), "aria-label") == "2 of 3 stars"
}

// Club Night's stars on the title screen, in each weather.
fn club_night_stars(tab: BrowserTab) -> List<Text> {
  [1, 2, 3].map(column => {
    place = "#record-club_night > :nth-child({column})"
    stars = tab.attribute(css("{place} .stars"), "aria-label") else panic("no stars")
    expect stars.starts_with("{tab.count(css("{place} .is-earned"))} of")
    "{text_of(tab, "{place} small")} {stars}"
  })
}

// Presses 1, 2 and 3 at the start and after each pause, until the sheet comes up.
fn press_blindly(tab: BrowserTab, pause: Duration) {
  for _ in 0..300 {
    if tab.count(css(".results")) > 0 { return }
    for key in ["1", "2", "3"] { tab.press(key) }
    wait(pause)
  }

  panic("the meet didn't end")
}

test "a marshal who's on time with few personal bests gets two stars, which the title shows" {
  set_time_limit(240s)
  tab = start("Club Night")
  press_blindly(tab, 500ms)
  expect text_of(tab, "h1") == "A well-run meet"
  expect text_of(tab, ".goals li > span:last-child")
    == "Everyone had every attempt | Ended at 15:27, 3 min early | 4 of a possible 13"
  tab.click("All meets")
  expect club_night_stars(tab) == ["Fair 2 of 3 stars", "Windy 0 of 3 stars", "Stormy 0 of 3 stars"]
}

test "a marshal who loses nobody but runs late has got through it" {
  set_time_limit(240s)
  tab = start("Club Night")
  press_blindly(tab, 2s)
  expect text_of(tab, "h1") == "You got through it"
  expect text_of(tab, ".goals li > span:last-child")
    == "Everyone had every attempt | Ended at 15:38, 8 min late | 6 of a possible 13"
}

fn wait_for_sheet(tab: BrowserTab) {
  expect becomes_true(300s, () => tab.count(css(".results")) > 0)
}

test "the next meet's briefing starts at the address's weather, and not at the last meet's" {
  set_time_limit(240s)
  (address, weather) = each(("/?draw=3", "Fair"), ("/?draw=3&weather=windy", "Windy"))
  tab = open_muted(address)
  for label in ["Club Night", "Stormy", "Start the meet"] { tab.click(label) }
  wait_for_sheet(tab)
  tab.click("On to the County Championships")
  expect tab.is_visible("County Championships: finish by 16:20")
  expect text_of(tab, ".weather [aria-pressed=true]") == weather
}

test "the Grand Final's sheet offers no next meet" {
  set_time_limit(240s)
  tab = start("Grand Final")
  wait_for_sheet(tab)
  expect text_of(tab, ".results nav button") == "All meets | Print | Same athletes again"
}

test "stars that were saved before there was weather are Fair's" {
  tab = open_tab("/")
  save(tab, `{"stars": {"club_night": 2}}`)
  tab.reload()
  expect club_night_stars(tab) == ["Fair 2 of 3 stars", "Windy 0 of 3 stars", "Stormy 0 of 3 stars"]
}

// Gives the assistant's orders for draw 3 by way of the page's buttons, one every 0.8 s.
fn play_as_the_assistant(tab: BrowserTab, weather: Weather) {
  var meet = fixtures.draw_3(:club_night, weather: weather)
  tab.set_frame_rate(5)
  while not meet.is_over() {
    if assistant.advice(meet) is some(order) {
      expect meet.give(order)
      tab.click(match order {
        :wave_in(field) | :measure(field) => css(".at-{field.name} .call")
        :hold_race | :release_race => css(".at-track .call")
        :fetch(event, line) => "Fetch {meet.athlete_on(event, line).surname} for the {event.noun()}"
        :rewarm(event, line) =>
          "Warm up {meet.athlete_on(event, line).surname} for the {event.noun()}"
        :choose(_, _) => panic("the assistant doesn't choose")
      })
    }

    wait(800ms)
    fixtures.wait(edit meet, 8)
  }

  wait(2s)
}

test "three stars in Stormy leave Fair's as they were, and the same athletes get the same weather" {
  set_time_limit(240s)
  tab = start("Club Night", weather: "Stormy")
  save(tab, `{"stars": {"club_night": 2}, "is_muted": true}`)
  play_as_the_assistant(tab, :stormy)
  expect text_of(tab, "hgroup *") == "Club Night · draw 3 · Stormy | A day to remember"
  expect text_of(tab, ".goals li:nth-child(2) strong") == "Every attempt in by 15:45"

  tab.click("Same athletes again")
  expect text_of(tab, ".weather [aria-pressed=true]") == "Stormy"
  tab.click("Back")
  stars: List<Text> = ["Fair 2 of 3 stars", "Windy 0 of 3 stars", "Stormy 3 of 3 stars"]
  expect club_night_stars(tab) == stars
  tab.reload()
  expect club_night_stars(tab) == stars
}

// Novak peaks from 37 s, and again 30 s after her jump. There's a gust from 68 s to 73 s.
test "a longer, wind-aided jump is an athlete's best, and leaves her personal best standing" {
  set_time_limit(240s)
  tab = start("County Championships", weather: "Windy")

  // The long jump is waved in and measured at these times, and nothing else is done.
  var now = 0
  for time in [14, 18, 25, 29, 38, 42, 69, 73] {
    wait(1s * (time - now))
    now = time
    if time == 69 { tab.click("Choose Novak for the long jump") }
    tab.press("4")
  }

  wait_for_sheet(tab)
  expect text_of(tab, "hgroup p") == "County Championships · draw 3 · Windy"
  expect rows_of(tab, "Long jump")[0]
    == "1 | Greta Novak withdrew | 6.38 | 6.39w | – | 6.39w | Personal best in round 1, beating 6.30 m"
  thanked = tab.texts(css(".thanks li"))
  expect thanked.has("Greta Novak long jump, 6.38 m")
  expect text_of(tab, ".goals li:last-child > span:last-child") == "{thanked.size} of a possible 20"
  expect tab.has_text(css(".legend"), "A w marks a wind-aided jump")
}
