// The first screen, from which a meet is chosen.
import icons { Icon }
import ../game
import ../rules/programme { Programme, doubles, fields, starts }

pub view Title() {
  <section class="title">
    <h1>"One Field, " <span>"Every Event"</span></h1>
    <p>
      "The stadium is too small. The hammer lands where the javelin does, and the high jump run-up crosses the track."
    </p>
    <p>
      <strong>"You're the field marshal."</strong>
      " Catch each athlete at the peak of their warm-up, and get everyone home on time."
    </p>
    <nav aria-label="Meets">
      for programme in Programme.all { <MeetButton programme={programme}/> }
    </nav>
  </section>
}

view MeetButton(programme: Programme) {
  live events = fields(programme).size + starts(programme).size
  live double_entries = doubles(programme).size.with_noun("double entry", "double entries")

  <button
    class="plain meet"
    class.is-first={programme == :club_night}
    aria-label={programme.title}
    on.click={game.choose(programme)}
  >
    <span>
      <strong>{programme.title}</strong>
      <small>"{@events} events · {programme.attempts} rounds · {@double_entries}"</small>
    </span>
    <Icon name={icons.chevron_right}/>
  </button>
}
