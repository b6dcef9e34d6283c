import ./game
import ./views/stage { Stage }
import ./words

view Page() {
  <main class="game dark">
    <header>
      <h1>"Two Layers of Glass"</h1>
      <p>{words.window_title(game.id)}</p>
    </header>
    <Stage/>
  </main>
}
