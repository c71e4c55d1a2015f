import ./innings
import ./stage { Stage }

view Page() {
  <main class="dark">
    <h1>"Catch It in the Tuba"</h1>
    <Stage field={innings.puzzles[11].start().band.field}/>
  </main>
}
