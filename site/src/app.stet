// One Field, Every Event: a game about marshalling a track meet in a stadium that's too small.
import ./views/arena { Arena }

view Page() {
  <main class="dark">
    <Arena/>
  </main>
}
