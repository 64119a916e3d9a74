// The floor as something to build on.
import ../art/geometry
import ../art/machines { Machine }
import ../art/plan { Activity, Plan }
import ../art/traffic { Traffic, Trail }
import ../rules/building
import ../rules/grid { Cell }
import ../rules/level { Level }
import ./playback { playback }
import ./words
import ./workshop { workshop }

const right_button = 2

pub view Board(level: Level, shop: workshop, run: playback) {
  var cursor: Cell? = none
  var pointer_id = 0  // A second finger is ignored while the first is down.

  live floor = level.floor()

  fn press(event: PointerEvent) {
    if shop.is_pressed or event.button is not (0 | 2) { return }
    @pointer_id = event.id
    shop.press_on(geometry.cell_under(@floor, event), event.button == right_button)
  }

  fn move(event: PointerEvent) {
    if shop.is_pressed and event.id != @pointer_id { return }
    cell = geometry.cell_under(@floor, event)
    @cursor = cell
    shop.drag_to(cell)
  }

  <div class="frame">
    <svg
      id="board"
      class.rolling={run.is_playing}
      viewBox={geometry.view_box(@floor)}
      role="application"
      aria-label="Sorting floor"
      style.--width={geometry.width(@floor)}
      style.--height={geometry.height(@floor)}
      on.pointerdown={press(event)}
      on.pointermove={move(event)}
      on.pointerup={if event.id == @pointer_id { shop.let_go() }}
      on.pointercancel={shop.cancel_press()}
      on.pointerleave={@cursor = none}
      on.contextmenu.prevent={}
    >
      <Plan level={level} layout={shop.preview} activity={Activity.at(run.batch, run.tick)}>
        if run.has_started {
          <Trail shipment={run.batch.shipments[run.followed]} tick={run.tick}/>
        }
      </Plan>
      if @cursor is some(cell) { <Cursor cell={cell} shop={shop}/> }
      <Traffic layout={shop.layout} batch={run.batch} time={run.time}/>
    </svg>
  </div>
  <p class="caption">{words.tool_help(shop.tool)}</p>
}

// Outlines a square, and shows faintly the machine that a click would put in place of a belt or
// of nothing.
view Cursor(cell: Cell, shop: workshop) {
  live piece = building.piece_for(shop.layout, cell, shop.tool)
  live has_machine = shop.layout.pieces.get(cell) is some(there) and there is not :belt(_)
  live is_refused = @piece is some(piece) and shop.layout.refusal(cell, piece) is not none

  <g class="cursor" class.refused={@is_refused} transform={geometry.translate(cell)}>
    <rect x="-29" y="-29" width="58" height="58" rx="8"/>
    if @piece is some(piece) and not (@has_machine or @is_refused or shop.is_pressed) {
      <g class="ghost-piece"><Machine piece={piece}/></g>
    }
  </g>
}
