// The page's state: the meet, and the clock that drives it.
import ./rules/assistant
import ./rules/meet { Meet }
import ./rules/programme { Programme }

const tick_ms = 100.0

pub var meet = new_meet(:grand_final)

// How far the drawing is from the meet's tick to the next one, from 0 to 1.
var between_ticks = 0.0

pub live time = F64(@meet.now()) + @between_ticks

fn new_meet(programme: Programme) -> Meet { Meet(programme, Random.below(1_000_000_000)) }

task keep_time {
  var last_frame = await Window.next_frame()
  loop {
    now = await Window.next_frame()

    // A hidden tab gets no frames, so a long gap counts as a short one.
    pass(min(now - last_frame, 250.0) / tick_ms)
    last_frame = now
  }
}

fn pass(ticks: F64) {
  @between_ticks += ticks
  while @between_ticks >= 1.0 {
    @between_ticks -= 1.0
    assistant.play_tick(edit @meet)
    if @meet.is_over() { @meet = new_meet(:grand_final) }
  }
}
