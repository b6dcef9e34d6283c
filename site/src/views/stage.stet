// The window in its wall.
import ../game
import ./light { Light, Textures }
import ./sheet { Sheet }

pub view Stage() {
  <div class="stage">
    <Textures/>
    <div class="window" key={game.id.slug()}>
      <Light/>
      <Sheet side={:front}/>
      <Sheet side={:back}/>
    </div>
  </div>
}
