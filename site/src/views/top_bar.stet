// The clock, how the meet stands against its timetable, and who has just won a race.
import icons { Icon }
import ../saved
import ../game
import ../rules/events { Event }
import ../rules/meet { News }
import ../rules/programme { starts, time_of_day }
import ../rules/warm_up { Tick, second }
import ../words/outcome { outcome }

// Even at the brisk pace, this is over three real seconds. No two races end so close together.
const result_time = 5 * second

pub view TopBar() {
  live programme = game.meet.programme
  live to_come = game.meet.attempts_to_come()

  <header>
    <h1>{@programme.title}</h1>
    <TimeOfDay/>
    <Timetable/>
    <RaceResult/>
    <p class="to-come">{@to_come.with_noun("attempt", "attempts")} " to go"</p>
    <button
      class="ghost icon"
      aria-label="Mute"
      aria-pressed={saved.is_muted}
      on.click={saved.set_muted(not saved.is_muted)}
    >
      <Icon name={if saved.is_muted { icons.volume_x } else { icons.volume_2 }}/>
    </button>
    <button class="ghost icon" aria-label="Pause" on.click={game.pause()}>
      <Icon name={icons.pause}/>
    </button>
  </header>
}

view TimeOfDay() {
  live minutes_over = game.meet.minutes_late()

  <p class="clock" class.is-late={@minutes_over > 0}>
    <strong>{time_of_day(game.meet.now())}</strong>
    <small>
      if @minutes_over > 0 { "{@minutes_over} min over" } else { "{-@minutes_over} min left" }
    </small>
  </p>
}

fn race_just_over(all_news: [News], now: Tick) -> Event? {
  for news in reverse all_news {
    if now >= news.time + result_time { break }
    if news.what is :finish(:race(race)) { return :race(race) }
  }

  none
}

// The announcer's screen isn't always there, and later news pushes a result down it.
view RaceResult() {
  live race = race_just_over(game.meet.news, game.meet.now())

  if @race is some(race) {
    <p class="race-result"><strong>"{race.title()}:"</strong> " {outcome(game.meet, race)}"</p>
  }
}

fn percent_of_the_day(time: Tick) -> F64 {
  min(100.0, 100.0 * F64(time) / F64(game.meet.closes())).round_to(1)
}

view Timetable() {
  live programme = game.meet.programme
  live storm = game.meet.sky.storm()

  <ol
    class="timetable"
    aria-label="Timetable"
    style.background-size="{percent_of_the_day(game.meet.now())}% 100%"
  >
    for start in starts(@programme) key start.race {
      <li style.left="{percent_of_the_day(start.time)}%">
        "{Event.race(start.race).title()} " <time>{time_of_day(start.time)}</time>
      </li>
    }
    if @storm is some(storm) {
      <li
        class="storm"
        style.left="{percent_of_the_day(storm.from)}%"
        style.right="{(100.0 - percent_of_the_day(storm.until)).round_to(1)}%"
      >
        <span>"Storm " <time>"{time_of_day(storm.from)}–{time_of_day(storm.until)}"</time></span>
      </li>
    }
    <li class="close" style.left="100%">"Close " <time>{time_of_day(game.meet.closes())}</time></li>
  </ol>
}
