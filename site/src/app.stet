import icons { Icon }
import widgets/tooltips
import ./game
import ./views/gallery { Gallery }
import ./views/guide
import ./views/hints { HintButton }
import ./views/stage { Stage }
import ./views/tools
import ./words

view Page() {
  var is_choosing = false

  <main class="game dark">
    <header>
      <h1>"Two Layers of Glass"</h1>
      <button
        id="choose"
        data-tip="Choose a window"
        aria-haspopup="dialog"
        on.click={@is_choosing = true}
      >
        <Icon name={icons.layout_grid}/>
        {words.window_title(game.id)}
      </button>
    </header>
    <Stage/>
    <div class="bench">
      <tools.Palette/>
      <div class="row"><tools.SheetChoice/><tools.NotesSwitch/></div>
      <div class="row"><HintButton/><tools.Corrections/></div>
      <guide.Message/>
    </div>
    <guide.PatchList/>
    if @is_choosing { <Gallery on.close={@is_choosing = false}/> }
    <tooltips.Tooltips/>
  </main>
}
