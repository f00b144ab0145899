// How to play, which is shown before a meet and whenever it's paused.
import icons { Drawing, Icon }
import widgets/dialog
import widgets/shortcuts
import ../game { Pace }
import ../keyboard
import ../rules/programme { time_of_day }
import ../rules/weather { Weather }
import ../words/outlook { outlook }

pub view Briefing() {
  live is_paused = game.phase == :paused
  live programme = game.meet.programme

  <dialog.AlertDialog
    class="briefing"
    aria-label="How to play"
    on.close={if @is_paused { game.play() } else { game.show_title() }}
    on.keydown={
      is_p = shortcuts.keys_of(keyboard.as_heard(event)) == "p"
      if @is_paused and is_p and not event.repeat { game.play() }
    }
  >
    <h2>
      if @is_paused {
        "Paused"
      } else {
        "{@programme.title}: finish by {time_of_day(game.meet.closes())}"
      }
    </h2>
    if not @is_paused { <WeatherPicker/> }
    <ul>
      <Tip icon={icons.flag} title="Go on gold.">
        "Wave each athlete in as their gold bar crosses the line. Click the event's button, or press its number."
      </Tip>
      <Tip icon={icons.sparkles} title="Don't waste a big one.">
        "A sparkle means that the next attempt is a personal best, if it's taken at a peak."
      </Tip>
      <Tip icon={icons.pointer} title="Choose who's next.">
        "Click a thrower's or jumper's name on their turn, and the button waits for them. Click it again to undo that."
      </Tip>
      <Tip icon={icons.ruler} title="Share the ground.">
        "Measurers and runners hold up whatever they cross. Races start themselves, unless you hold them."
      </Tip>
      <Tip icon={icons.footprints} title="Look after people.">
        "Fetch those who have two events. Warm up those who are cooling, or they'll withdraw after a red countdown."
      </Tip>
      <Tip icon={icons.keyboard} title="Use the keys.">
        "Under the 1 on QWERTY, Q warms up, A chooses and Z fetches. The other stations have W S X, E D C, R F V and T G B."
      </Tip>
    </ul>
    <footer>
      <div class="segmented" role="group" aria-label="Pace">
        for pace in Pace.all {
          <button aria-pressed={pace == game.pace} on.click={game.set_pace(pace)}>
            {pace.title}
          </button>
        }
      </div>
      <button class="ghost" on.click={game.show_title()}>
        if @is_paused { "Abandon the meet" } else { "Back" }
      </button>
      <button class="primary" autofocus on.click={game.play()}>
        if @is_paused { "Resume" } else { "Start the meet" }
      </button>
    </footer>
  </dialog.AlertDialog>
}

view WeatherPicker() {
  <div class="weather">
    <div class="segmented" role="group" aria-label="Weather">
      for weather in Weather.all {
        <button
          aria-pressed={weather == game.meet.sky.weather}
          on.click={game.set_weather(weather)}
        >
          {weather.title}
        </button>
      }
    </div>
    <p aria-live="polite">{outlook(game.meet.sky)}</p>
  </div>
}

view Tip(icon: Drawing, title: Str, children: view()) {
  <li>
    <Icon name={icon} class="tip-icon"/>
    <p><strong>{title}</strong> " " children()</p>
  </li>
}
