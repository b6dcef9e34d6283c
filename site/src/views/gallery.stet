// The dialog for choosing a window. Each one is drawn with the work that's been done on it.
import icons { Icon }
import widgets/dialog
import widgets/tabs
import ../catalog { WindowId }
import ../game
import ../geometry/frame { Frame }
import ../geometry/overlap { overlaps_of }
import ../geometry/pattern { Pattern }
import ../logic/glass { Glass }
import ../saves
import ../words
import ./light { Piece }
import ./svg

table character(frame: Frame) -> Str {
  :chapel => "Small windows, where each step follows from the last."
  :lancet => "More panes, and now and then you'll have to think a move ahead."
  :rose   => "The largest, where you'll want your notes."
}

pub view Gallery(on.close) {
  var frame = game.id.frame
  live windows = catalog.windows_of(@frame)
  live finished = @windows.count(id => saves.work_on(id).is_finished)

  <dialog.Dialog class="gallery" aria-label="Choose a window" on.close={on.close()}>
    <header class="row">
      <h2>"Choose a window"</h2>
      <button class="ghost icon end" aria-label="Close" on.click={on.close()}>
        <Icon name={icons.x}/>
      </button>
    </header>
    <tabs.Tabs
      id="frames"
      aria-label="Shapes"
      items={Frame.all}
      selected={@frame}
      on.select={@frame = value}
    >
      view label(item) { {words.capitalized(item.name)} }
    </tabs.Tabs>
    <tabs.Panel id="frames">
      <p class="muted">
        "{character(@frame)} " <span class="tally">"{@finished} of {@windows.size} finished."</span>
      </p>
      <div class="miniatures">
        for id in @windows key id.slug() {
          <Miniature
            id={id}
            on.choose={
              game.open(id)
              on.close()
            }
          />
        }
      </div>
    </tabs.Panel>
  </dialog.Dialog>
}

view Miniature(id: WindowId, on.choose) {
  var pattern: Pattern? = none
  live work = saves.work_on(id)

  // Cutting all of the patterns at once would hold up the dialog, so they take turns.
  task cut {
    await sleep(15ms * id.number)
    @pattern = id.pattern()
  }

  <button
    class="plain"
    class.lit={@work.is_finished}
    aria-label="{words.window_title(id)}{if @work.is_finished { ", finished" } else { "" }}"
    aria-current={if id == game.id { "true" }}
    on.click={on.choose()}
  >
    <svg viewBox={svg.window_box} aria-hidden="true">
      <path class="unglazed" d={svg.path(id.frame.outline())}/>
      if @pattern is some(pattern) { <Pieces pattern={pattern} placed={@work.placed}/> }
    </svg>
    "{id.number}"
  </button>
}

view Pieces(pattern: Pattern, placed: [Glass?]) {
  for i, piece in overlaps_of(pattern) key i { <Piece piece={piece} placed={placed}/> }
  <path
    class="lead"
    d={(pattern.front.panes + pattern.back.panes).map(pane => svg.path(pane)).join("")}
  />
}
