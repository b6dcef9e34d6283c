// The window in its wall.
import viewport
import ../game
import ../sheets
import ./light { Light }
import ./room { Gleam, Room, Sunlight }
import ./sheet { Sheet }
import ./textures { Textures }

// A pane can't be scrolled to until the sheets have stopped gliding.
const glide_time = 600ms

pub view Stage() {
  live has_words = game.is_in_trial or game.remark?.is_silent() == false

  // Words are brought back into sight whenever one of these moves them.
  live layout = if @has_words {
    some((game.board.trial, sheets.is_apart, viewport.width))
  } else {
    none
  }

  task show_whole_window {
    restart on game.is_finished, game.id

    Window.scroll_into_view("top")
    if game.is_finished { Window.scroll_into_view("message") }
  }

  // On a phone, the message may be out of sight, and so may the pane that it's about.
  task bring_into_sight {
    run while game.remark is not none or game.is_in_trial
    restart on game.remarks_made, @layout

    if @has_words { Window.scroll_into_view("message") }
    pane = game.remarked_pane else game.stuck_panes.first() else return

    // Showing the pane can move the words, so they go last.
    await sleep(glide_time)
    Window.scroll_into_view("pane-{pane}")
    if @has_words { Window.scroll_into_view("message") }
  }

  <div
    class="stage"
    class.apart={sheets.is_apart}
    class.finished={game.is_finished}
    style.--apart={F64(sheets.gap) / 100.0}
  >
    <Textures/>
    <div class="window" key={game.id.slug()}>
      <Room/>
      if game.is_finished { <Sunlight/> } else { <Gleam/> }
      <Light/>
      <Sheet side={:front}/>
      <Sheet side={:back}/>
      <Rail/>
    </div>
  </div>
}

// The slider under the sill. Its two ends are buttons as well.
view Rail() {
  <div class="rail">
    <button class="plain" aria-pressed={not sheets.is_apart} on.click={sheets.slide(false)}>
      "Together"
    </button>
    <input
      type="range"
      min="0"
      max="100"
      aria-label="Slide the sheets"
      aria-valuetext={if sheets.is_apart { "apart" } else { "together" }}
      value={sheets.gap}
      on.input={sheets.drag_to(value)}
      on.change={sheets.let_go()}
      on.pointercancel={sheets.let_go()}
    />
    <button class="plain" aria-pressed={sheets.is_apart} on.click={sheets.slide(true)}>
      "Apart"
    </button>
  </div>
}
