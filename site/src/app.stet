// One Field, Every Event: a game about marshalling a track meet in a stadium that's too small.
import widgets/shortcuts
import ./game
import ./keyboard
import ./rules/letters { Letter }
import ./views/arena { Arena }
import ./views/briefing { Briefing }
import ./views/cards { Cards }
import ./views/results { Results }
import ./views/title { Title }
import ./views/top_bar { TopBar }

// A station is known by its position among the cards.
type Shortcut = station(Int) | letter(Int, Letter) | pause

live commands = list_commands()

fn list_commands() -> List<shortcuts.Command<Shortcut>> {
  if game.phase != :playing { return [] }
  var listed: List<shortcuts.Command<Shortcut>> = [
    shortcuts.Command { id: :pause, label: "Pause", keys: "p" },
  ]

  for i, event in game.meet.events_in_view() {
    listed.push(shortcuts.Command { id: :station(i), label: event.title(), keys: "{i + 1}" })
    for letter in Letter.all {
      listed.push(shortcuts.Command {
        id: :letter(i, letter),
        label: event.title(),
        keys: letter.key(i + 1),
      })
    }
  }

  listed
}

fn run(shortcut: Shortcut) {
  match shortcut {
    :station(i) => game.press(game.meet.events_in_view()[i])
    :letter(i, letter) => game.press_letter(game.meet.events_in_view()[i], letter)
    :pause => game.pause()
  }
}

view Page() {
  var listener = shortcuts.Listener()

  // A key that's held down mustn't go on to wave in the next athlete too.
  <main
    class="dark in-{game.phase.name}"
    on.keydown={
      if not event.repeat and @listener.press(keyboard.as_heard(event), @commands) is some(id) {
        run(id)
      }
    }
  >
    if game.phase == :title {
      <Title/>
      <Arena/>
    } else if game.phase == :finished {
      <Results/>
    } else {
      <TopBar/>
      <Arena/>
      <Cards/>
      if game.phase is :briefing | :paused { <Briefing/> }
    }
  </main>
}
