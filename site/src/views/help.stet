// How to play.
import icons { Icon }
import widgets/dialog
import widgets/shortcuts
import ../keys
import ../logic/glass { Blend }
import ../words
import ./symbols { Badge }

pub view Help(on.close) {
  <dialog.Dialog class="help" aria-label="How to play" on.close={on.close()}>
    <header class="row">
      <h2>"How to play"</h2>
      <button class="ghost icon end" aria-label="Close" on.click={on.close()}>
        <Icon name={icons.x}/>
      </button>
    </header>
    <p>
      "The window is two sheets of glass, one behind the other. Give every pane on both a color."
    </p>
    <ol>
      <li>
        <b>"Neighbors differ."</b>
        " Two panes that share an edge on one sheet never match. Meeting at a corner doesn't count, and nor does lying one behind the other."
      </li>
      <li>
        <b>"Patches blend."</b>
        " A lettered patch is where a front pane crosses a back one. It shows their two glasses, but not which sheet has which."
      </li>
    </ol>
    <p>
      "Every window has just one answer, and you never have to guess. A good start is a pane with two patches in it, since it must have a glass that's in both. A patch of one glass twice settles both of its panes. Failing those, suppose a glass for a pane, follow what it forces, and rule it out if some pane is left with none."
    </p>
    <p>
      "Putting a glass in a pane clears that glass from its neighbors' notes, though in a trial that waits until you keep it."
    </p>
    <h3>"Trials"</h3>
    <p>
      <b>"Trial"</b>
      " lets you try a supposition safely. The glass that's already in is firm, and it and your notes stay as they are while the trial is open. Each glass that you put in is a numbered step, and has to fit: no neighbor has it, and it spoils no patch. Erasing or changing a step takes out the later ones."
    </p>
    <p>
      "After the first, a step is forced if no other glass fitted there. Otherwise it's a guess, and has a question mark. If nothing fits some empty pane, that's a dead end, and the pane is outlined."
    </p>
    <p>
      <b>"Keep it"</b>
      " makes the steps firm, and "
      <b>"Drop it"</b>
      " takes them out. At a dead end with no guess, "
      <b>"Rule it out"</b>
      " drops them, and takes step 1's glass out of that pane's notes. A pane with no notes gets the other glasses that fit."
    </p>
    <h3>"The ten blends"</h3>
    <ul class="chart">
      for blend in Blend.all {
        <li>
          <svg viewBox="-34 -30 68 60" aria-hidden="true">
            <rect x="-34" y="-30" width="68" height="60" rx="8" fill={blend.color}/>
            <g class="clue"><Badge blend={blend}/></g>
          </svg>
          <b>{words.capitalized(blend.name)}</b>
          <small>{words.recipe(blend)}</small>
        </li>
      }
    </ul>
    <h3>"Keys"</h3>
    <p>"Tab to a sheet, and move with the arrows. Enter colors a pane, and Delete empties it."</p>
    <shortcuts.Sheet commands={keys.commands}/>
  </dialog.Dialog>
}
