// The end of a meet: how the marshal did, and the full results sheet.
import icons { Icon }
import ../game
import ../rules/programme { Programme }
import ../rules/report { Goal, Review }
import ../words/verdicts
import ./event_results { EventResults }
import ./stars { Star }

pub view Results() {
  live review = report.review(game.meet)

  <div class="results">
    // The focus doesn't go to a button, where a last press of a key would dismiss the results.
    <header tabindex="-1" autofocus>
      <hgroup>
        <p>"{game.meet.programme.title} · draw {game.meet.seed} · {game.meet.sky.weather.title}"</p>
        <h1>{verdicts.headline(@review.stars())}</h1>
      </hgroup>
      <Buttons/>
    </header>
    <ul class="goals">
      for goal in Goal.all { <GoalTile goal={goal} review={@review}/> }
    </ul>
    <article class="sheet light">
      <h2>"Official results"</h2>
      <Thanks/>
      for event in game.meet.cards.keys() key event { <EventResults subject={event}/> }
      <p class="legend">
        "Shaded marks were made at a peak, and the others say how they were timed. X is a foul, and a dash is an attempt that wasn't taken. The best valid mark wins, and a tie goes to the next best."
        if game.meet.sky.weather.has_gusts {
          " A w marks a wind-aided jump, which counts for places but is no personal best. Perfect timing means at a peak and in calm."
        }
      </p>
    </article>
  </div>
}

view Buttons() {
  live next = Programme.all.get(Int(game.meet.programme) + 1)

  <nav aria-label="What next">
    <button class="ghost" on.click={game.show_title()}>"All meets"</button>
    <button class="ghost" on.click={Window.print()}><Icon name={icons.printer}/>"Print"</button>
    <button class.primary={@next is none} on.click={game.run_again()}>"Same athletes again"</button>
    if @next is some(next) {
      <button class="primary" on.click={game.show_briefing(next)}>"On to the {next.title}"</button>
    }
  </nav>
}

view GoalTile(goal: Goal, review: Review) {
  <li class.is-met={review.meets(goal)}>
    <span class="medal" role="img" aria-label={if review.meets(goal) { "Met" } else { "Missed" }}>
      <Star is_earned={review.meets(goal)}/>
    </span>
    <strong>{verdicts.goal_title(goal, game.meet, review)}</strong>
    <span>{verdicts.goal_outcome(goal, game.meet, review)}</span>
  </li>
}

view Thanks() {
  live grateful = report.best_efforts_made(game.meet)

  <section class="thanks">
    if @grateful.is_empty() {
      <p>"Everyone had a personal best in them today, but nobody got to go at the right moment."</p>
    } else {
      <p>"Your timing made these best efforts possible:"</p>
      <ul>
        for i, (event, row) in @grateful key i {
          <li><strong>{row.name}</strong> " {event.noun()}, {event.with_unit(row.best_effort)}"</li>
        }
      </ul>
    }
  </section>
}
