// The first screen, from which a meet is picked.
import ../saved
import ./stars { Star }
import ../game
import ../rules/programme { Programme, doubles, fields, starts }
import ../rules/weather { Weather }

// The first meet that hasn't earned a star in any weather, or else the hardest.
live suggested = Programme.all.first_where(has_no_stars) else Programme.grand_final

fn has_no_stars(programme: Programme) -> Bool {
  Weather.all.all(weather => saved.best_stars(programme, weather) == 0)
}

pub view Title() {
  <section class="title">
    <h1>"One Field, " <span>"Every Event"</span></h1>
    <p>
      "The stadium is too small. The hammer lands where the javelin does, and the high jump run-up crosses the track."
    </p>
    <p>
      <strong>"You're the field marshal."</strong>
      " Catch each athlete at the peak of their warm-up, and get everyone home on time."
    </p>
    <nav aria-label="Meets">
      for programme in Programme.all { <MeetButton programme={programme}/> }
    </nav>
  </section>
}

view MeetButton(programme: Programme) {
  live events = fields(programme).size + starts(programme).size
  live double_entries = doubles(programme).size.with_noun("double entry", "double entries")

  <button
    class="plain meet"
    class.is-suggested={programme == @suggested}
    aria-describedby="record-{programme.name}"
    aria-label={programme.title}
    on.click={game.show_briefing(programme)}
  >
    <strong>{programme.title}</strong>
    <small>"{@events} events · {programme.attempts} rounds · {@double_entries}"</small>
    <span class="record" id="record-{programme.name}">
      for weather in Weather.all { <StarsIn programme={programme} weather={weather}/> }
    </span>
  </button>
}

view StarsIn(programme: Programme, weather: Weather) {
  live stars = saved.best_stars(programme, weather)

  <span>
    <small>{weather.title}</small>
    <span
      class="stars"
      id="stars-{saved.stars_key(programme, weather)}"
      role="img"
      aria-label="{@stars} of 3 stars"
    >
      for i in 0..3 { <Star is_earned={i < @stars}/> }
    </span>
  </span>
}
