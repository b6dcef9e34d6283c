import icons { Icon }
import site
import widgets/dialog
import widgets/tooltips
import ./game
import ./keys
import ./saves
import ./views/gallery { Gallery }
import ./views/guide
import ./views/help { Help }
import ./views/hints { HintButton }
import ./views/stage { Stage }
import ./views/tools
import ./views/trials { TrialButton }
import ./words

const config = site.Config { base: "./" }

// Start over clears nothing until the player has agreed.
claim before game.clear_window() { dialog.confirm returned true }

// A press saves the board only once it has found that this tab has missed no move.
claim before saves.save() { saves.catch_up returned :nothing_missed }
claim never uses Storage.set except [saves.save, saves.remember_window, saves.carry_over]

view Page() {
  var is_choosing = false
  var is_reading = false

  <main class="game dark" on.keydown={keys.press(event)}>
    <header id="top">
      <h1>"Two Layers of Glass"</h1>
      <button data-tip="Choose a window" aria-haspopup="dialog" on.click={@is_choosing = true}>
        <Icon name={icons.layout_grid}/>
        {words.window_title(game.id)}
      </button>
      <button class="ghost" aria-haspopup="dialog" on.click={@is_reading = true}>
        <Icon name={icons.circle_question_mark}/>
        <span class="word">"How to play"</span>
      </button>
    </header>
    <Stage/>
    <div class="bench">
      <tools.Palette/>
      <div class="buttons">
        <tools.SheetChoice/>
        <tools.NotesSwitch/>
        <TrialButton/>
        <HintButton/>
        <tools.Corrections/>
      </div>
      <guide.Message/>
    </div>
    <guide.PatchList/>
    if @is_choosing { <Gallery on.close={@is_choosing = false}/> }
    if @is_reading { <Help on.close={@is_reading = false}/> }
    <dialog.ConfirmDialog/>
    <tooltips.Tooltips/>
  </main>
}
