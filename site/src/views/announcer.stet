// The stadium's big screen, with the latest news at the top.
import ../game
import ../rules/events { station_of }
import ../rules/meet { News }
import ../rules/programme { time_of_day }
import ../words/commentary

const lines_shown = 9

pub view Announcer() {
  live count = game.meet.news.size

  <aside aria-label="Announcer">
    <h2>"Announcer"</h2>
    <ol aria-live="polite">
      for i in reverse max(0, @count - lines_shown)..@count {
        <Announcement news={game.meet.news[i]}/>
      }
    </ol>
    if @count == 0 {
      <p class="welcome">
        "Good afternoon, and welcome. Marks will appear here as they're measured."
      </p>
    }
  </aside>
}

view Announcement(news: News) {
  live remark = commentary.remark(game.meet, news.what)
  live source = @remark.event.map(event => station_of(event).name) else "weather"

  <li class="at-{@source} {@remark.tone.name}-tone">
    <small>"{@remark.event?.title() else "Weather"} " <time>{time_of_day(news.time)}</time></small>
    <p>{@remark.sentence}</p>
  </li>
}
