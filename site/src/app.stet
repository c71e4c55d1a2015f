import ./innings
import ./stage { Stage }

view Page() {
  <main class="dark">
    <h1>"Catch It in the Tuba"</h1>
    <Stage game={innings.puzzles[8].start()}/>
  </main>
}
