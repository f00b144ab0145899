// What can be seen and read on screens of each size.
import test_tabs { BoundingBox, BrowserTab, css, wait }
import ./helpers { start, text_of }

with test_tabs

type Screen = (Int, Int)

const upright_phone: Screen = (390, 700)

fn is_within(inner: BoundingBox, outer: BoundingBox) -> Bool {
  inner.x >= outer.x
    and inner.y >= outer.y
    and inner.x + inner.width <= outer.x + outer.width
    and inner.y + inner.height <= outer.y + outer.height
}

fn is_on(screen: Screen, box: BoundingBox) -> Bool {
  is_within(box, BoundingBox { x: 0.0, y: 0.0, width: F64(screen.0), height: F64(screen.1) })
}

// Whether a paragraph has all of these words, in view and clear of everything that's pressed. The
// announcer's screen doesn't count, since it may be hidden, and its lines push each other out.
fn can_read(tab: BrowserTab, screen: Screen, words: [Str]) -> Bool {
  tab.resize(screen.0, screen.1)
  text = tab.texts(css("p:not(aside p)")).first_where(it => words.all(word => it.contains(word)))
  target = css("p:not(aside p)", text: text else return false)
  box = tab.bounding_box(target)
  is_on(screen, box)
    and not tab.overflows_horizontally(target)
    and not tab.bounding_boxes(css("button, .entrant, .sign")).any(other => other.overlaps(box))
}

// Lets the clock run to a tenth of a second before a result, and then looks from that result on.
fn expect_result_after(tab: BrowserTab, time: Duration, screen: Screen, words: [Str]) {
  wait(Duration.from_ms(time.ms() / 1000 * 1000 - 1000))
  tab.set_frame_rate(50)
  wait(Duration.from_ms(time.ms() % 1000 + 940))
  expect not can_read(tab, screen, words)
  for pause in [100ms, 1s, 1s, 1s] {
    wait(pause)
    expect can_read(tab, screen, words)
  }
}

test "on a phone, a winner who takes no lap is named with her time, though the storm comes next" {
  set_time_limit(120s)
  tab = start("Grand Final", weather: "Stormy")
  wait(29s)
  tab.click("Fetch Moreau for the 400 m")
  expect_result_after(tab, 19_700ms, upright_phone, ["Rossi", "51.25"])
  expect text_of(tab, "aside .at-weather p").starts_with("Lightning!")
  expect tab.count(css(".winners-flag")) == 0
}

test "with no announcer's screen, a race's result can be read, and its lap is still announced" {
  set_time_limit(120s)
  screen: Screen = each((1024, 768), (1280, 900))
  tab = start("County Championships")
  expect_result_after(tab, 54_700ms, screen, ["Diallo", "2:00.93"])
  expect text_of(tab, "aside .at-track p").contains("Diallo takes a lap of honour.")
}

test "on a phone held sideways, a shared lap leaves both winners and their time in view" {
  set_time_limit(120s)
  screen: Screen = each((750, 342), (740, 300))
  tab = start("County Championships", draw: 87)
  expect_result_after(tab, 54_900ms, screen, ["Chen", "Lund", "2:01.29"])
}

test "on a phone, the mile's result can be read, and its winner takes her lap" {
  set_time_limit(120s)
  tab = start("Grand Final")
  wait(29s)
  tab.click("Fetch Moreau for the 400 m")
  expect_result_after(tab, 96_100ms, upright_phone, ["Haddad", "4:28.19"])
  expect text_of(tab, "aside .at-track p").contains("Haddad takes a lap of honour.")

  // She carries her flag until she's round, at 140.1 s.
  wait(11_900ms)
  expect tab.count(css(".winners-flag")) == 1
  wait(100ms)
  expect tab.count(css(".winners-flag")) == 0
}
