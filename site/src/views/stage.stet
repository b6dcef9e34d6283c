// The window in its wall.
import ../game
import ../sheets
import ./light { Light, Textures }
import ./room { Gleam, Room, Sunlight }
import ./sheet { Sheet }

pub view Stage() {
  <div
    class="stage"
    class.apart={sheets.is_apart}
    class.finished={game.is_finished}
    style.--gap={F64(sheets.gap) / 100.0}
  >
    <Textures/>
    <div class="window" key={game.id.slug()}>
      <Room/>
      if game.is_finished { <Sunlight/> } else { <Gleam/> }
      <Light/>
      <Sheet side={:front}/>
      <Sheet side={:back}/>
      <Rail/>
    </div>
  </div>
}

// The slider under the sill. Its two ends are buttons as well.
view Rail() {
  <div class="rail">
    <button class="plain" aria-pressed={not sheets.is_apart} on.click={sheets.slide(false)}>
      "Together"
    </button>
    <input
      type="range"
      min="0"
      max="100"
      aria-label="Slide the sheets"
      aria-valuetext={if sheets.is_apart { "apart" } else { "together" }}
      value={sheets.gap}
      on.input={sheets.drag_to(value)}
      on.change={sheets.let_go()}
      on.pointercancel={sheets.let_go()}
    />
    <button class="plain" aria-pressed={sheets.is_apart} on.click={sheets.slide(true)}>
      "Apart"
    </button>
  </div>
}
