// The controls for coloring.
import icons { Icon }
import ../game
import ../geometry/pattern { Side }
import ../logic/glass { Glass }
import ../sheets
import ../words
import ./symbols { Roundel }

pub view Palette() {
  <div class="glasses" role="group" aria-label="Glass">
    for glass in Glass.all {
      <button
        class="plain"
        aria-pressed={game.tool == :glass(glass)}
        on.click={game.pick(:glass(glass))}
      >
        <svg viewBox="-19 -19 38 38" aria-hidden="true"><Roundel glass={glass}/></svg>
        {words.capitalized(glass.name)}
      </button>
    }
    <button class="plain" aria-pressed={game.tool == :eraser} on.click={game.pick(:eraser)}>
      <span class="eraser"><Icon name={icons.eraser}/></span>
      "Erase"
    </button>
  </div>
}

// With the sheets apart, both can be reached, so there's none to choose.
pub view SheetChoice() {
  <div class="segmented" role="group" aria-label="Sheet to color">
    for side in Side.all {
      <button
        aria-pressed={sheets.top == side and not sheets.is_apart}
        disabled={sheets.is_apart}
        on.click={sheets.turn_to(side)}
      >
        {words.capitalized(side.name)}
      </button>
    }
  </div>
}

pub view NotesSwitch() {
  <button
    class="notes"
    disabled={game.is_in_trial}
    aria-pressed={sheets.is_noting}
    on.click={sheets.toggle_noting()}
  >
    <Icon name={icons.pencil}/>
    "Notes"
  </button>
}

pub view Corrections() {
  <div class="corrections">
    <button class="ghost" disabled={not game.can_undo} on.click={game.press(:undo)}>
      <Icon name={icons.undo_2}/>
      <span class="word">"Undo"</span>
    </button>
    <button class="ghost" disabled={not game.can_redo} on.click={game.press(:redo)}>
      <Icon name={icons.redo_2}/>
      <span class="word">"Redo"</span>
    </button>
    <button
      class="ghost"
      aria-haspopup="dialog"
      disabled={game.board.is_untouched() or game.is_in_trial}
      on.click={game.start_over()}
    >
      <Icon name={icons.rotate_ccw}/>
      <span class="word">"Start over"</span>
    </button>
  </div>
}
