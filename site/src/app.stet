import widgets/tooltips
import ./game
import ./views/guide
import ./views/stage { Stage }
import ./views/tools
import ./words

view Page() {
  <main class="game dark">
    <header>
      <h1>"Two Layers of Glass"</h1>
      <p>{words.window_title(game.id)}</p>
    </header>
    <Stage/>
    <div class="bench">
      <tools.Palette/>
      <div class="row"><tools.SheetChoice/><tools.NotesSwitch/></div>
      <div class="row"><tools.Corrections/></div>
      <guide.Message/>
    </div>
    <guide.PatchList/>
    <tooltips.Tooltips/>
  </main>
}
