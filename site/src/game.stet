// The page's state: the meet, and the clock that drives it.
import router
import ./rules/assistant
import ./rules/events { Event }
import ./rules/letters { Letter }
import ./rules/meet { Happening, Meet, Order }
import ./rules/programme { Programme }
import ./rules/report
import ./rules/weather { Weather }
import ./saved
import ./sound { Cue }
import ./words/commentary
import ./words/prompts

// Behind the title, the assistant runs a meet. A briefing comes before the player's own.
pub type Phase = title | briefing | playing | paused | finished

pub table Pace | title: Str | tick_ms: F64 {
  gentle       | "Gentle"   | 160.0
  regular      | "Regular"  | 100.0
  brisk        | "Brisk"    | 70.0
}

pub var phase = Phase.title
pub var pace = Pace.regular
pub var meet = new_meet(:grand_final)

// How far the drawing is from the meet's tick to the next one, from 0 to 1.
var between_ticks = 0.0

pub live time = F64(@meet.now()) + @between_ticks

fn new_meet(programme: Programme) -> Meet { Meet(programme, random_seed()) }

fn random_seed() -> Int { 1 + Random.below(99_999) }

pub fn show_title() {
  @meet = new_meet(:grand_final)
  @phase = :title
}

// An address that ends in "?draw=123" gives everyone who opens it the same athletes, and one with
// "weather=stormy" starts the briefing at that weather.
pub fn show_briefing(programme: Programme) {
  weather = Weather.from_name(router.query("weather") else "") else Weather.fair
  prepare(programme, router.query("draw")?.to_int() else random_seed(), weather)
}

pub fn run_again() { prepare(@meet.programme, @meet.seed, @meet.sky.weather) }

pub fn set_weather(weather: Weather) {
  if @phase == :briefing { prepare(@meet.programme, @meet.seed, weather) }
}

fn prepare(programme: Programme, seed: Int, weather: Weather) {
  @meet = Meet(programme, seed, weather: weather)
  @between_ticks = 0.0
  @phase = :briefing
}

pub fn play() {
  if @phase is :briefing | :paused { @phase = :playing }
}

pub fn pause() {
  if @phase == :playing { @phase = :paused }
}

pub fn set_pace(pace: Pace) { @pace = pace }

pub fn give(order: Order) {
  if @phase != :playing or not @meet.give(order) { return }
  sound.play(if order is :wave_in(_) { :whistle } else { :blip })
}

// Does whatever the event's button says.
pub fn press(event: Event) {
  if prompts.prompt(@meet, event).order is some(order) { give(order) } else { sound.play(:refusal) }
}

pub fn press_letter(event: Event, letter: Letter) {
  if letter.order(@meet, event) is some(order) { give(order) }
}

task keep_time {
  run while @phase is :title | :playing
  restart on @phase

  var last_frame = await Window.next_frame()
  while not @meet.is_over() {
    now = await Window.next_frame()

    // A hidden tab gets no frames, so a long gap counts as a short one.
    pass(min(now - last_frame, 250.0) / @pace.tick_ms)
    last_frame = now
  }

  saved.record_stars(@meet.programme, @meet.sky.weather, report.review(@meet).stars())

  // This leaves time to see the last mark.
  await sleep(1500ms)
  @phase = :finished
}

fn pass(ticks: F64) {
  @between_ticks += ticks
  while @between_ticks >= 1.0 {
    @between_ticks -= 1.0
    if @phase == :title { assistant.play_tick(edit @meet) } else { tick_aloud() }
  }

  if @phase == :title and @meet.is_over() { show_title() }
}

fn tick_aloud() {
  heard = @meet.news.size
  @meet.tick()
  for news in @meet.news[heard..] {
    if cue_for(news.what) is some(cue) { sound.play(cue) }
  }
}

fn cue_for(happening: Happening) -> Cue? {
  if happening is :gun(_) { return :gun }
  match commentary.remark(@meet, happening).tone {
    :triumph => :fanfare
    :poor => :groan
    :plain => none
  }
}
