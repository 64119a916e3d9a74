// The two dialogs: how to play, and a hint for this floor.
import widgets/shortcuts
import ../art/geometry
import ../art/plan { Plan }
import ../parts/modal { Modal }
import ../parts/primer { Primer }
import ../parts/words { money }
import ../rules/level { Level }
import ../rules/wrapping { max_layers }
import ../workbench/zooming { Zooming }
import ./commands

pub view HowToPlay(on.close) {
  <Modal title="How to play" on.close={on.close()}>
    <Primer/>
    <div class="halves">
      <div>
        <h3>"Building"</h3>
        <ul>
          <li>
            "Drag to lay belts, with any tool but Erase or Move. Belts can merge, but can't cross."
          </li>
          <li>"Click to place the tool in hand. Click again to turn the piece."</li>
          <li>
            "A switch sends its own paper along the large arrow, and the rest along the small one. "
            "The last two belts that you drag out of it aim them. Click it again to swap them."
          </li>
          <li>
            "With Move, drag a piece to an empty square, as it is, or onto another to trade places. "
            "In a trade, each square keeps its direction, unless either piece is a switch. Where a "
            "piece can't stand, it goes back. A move is free, and is one step of Undo. Escape or a "
            "second finger calls it off."
          </li>
          <li>"Wrappers stand only in the yard. A parcel holds {max_layers} layers at most."</li>
          <li>"The right button erases."</li>
          <li>"The trophy, “Back to my best”, brings back the layout that earned your best."</li>
        </ul>
        <Zooming/>
        <h3>"Without a pointer"</h3>
        <p>
          "Tab to the floor, and move with the arrows. Hold Shift as you move to lay belts. Enter "
          "places the tool in hand, and Delete erases. With Move, Enter picks up a piece, the "
          "arrows carry it, and Enter puts it down, unless you press Escape or change tools first. "
          "+ and - zoom, 0 shows the whole floor, and the view follows the cursor."
        </p>
      </div>
      <div><h3>"Shortcuts"</h3><shortcuts.Sheet commands={commands.all}/></div>
    </div>
  </Modal>
}

pub view Hint(level: Level, setter: Str, on.close) {
  var shows_model = false

  <Modal title="A word from the {setter}" on.close={on.close()}>
    <p class="hint">{level.hint}</p>
    <button aria-expanded={@shows_model} on.click={@shows_model = not @shows_model}>
      "{if @shows_model { "Hide" } else { "Show" }} the {setter}'s {money(level.par)} layout"
    </button>
    if @shows_model {
      <svg viewBox={geometry.view_box(level.floor())} role="img" aria-label="The {setter}'s layout">
        <Plan puzzle={level.puzzle()} layout={level.model}/>
      </svg>
    }
  </Modal>
}
