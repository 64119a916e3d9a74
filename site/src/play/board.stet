// The floor as something to build on.
import ../art/belts { LooseBelt }
import ../art/geometry
import ../art/machines { Machine }
import ../art/plan { Activity, Plan }
import ../art/traffic { Traffic, Trail }
import ../parts/playback { playback }
import ../parts/words
import ../rules/building
import ../rules/grid { Cell }
import ../rules/level { Level }
import ../rules/moving
import ../rules/puzzle { Puzzle }
import ../rules/trip { travel }
import ../workbench/grip { grip }
import ../workbench/stage { Cursor, Stage }
import ./workshop { Carry, workshop }

// While the floor is empty, it shows the route through `guide`'s own layout.
pub view Board(puzzle: Puzzle, shop: workshop, run: playback, hand: grip, guide: Level?) {
  <Stage
    layout={shop.layout}
    start={puzzle.parcels.first()?.origin else Cell { x: 0, y: 0 }}
    caption={words.tool_help(shop.tool)}
    is_rolling={run.is_playing}
    carried={if shop.carry is some(carry) { shop.layout.pieces.get(carry.from) } else { none }}
    hand={hand}
    on.gesture={shop.follow(value)}
  >
    view drawing(cursor) {
      <Plan puzzle={puzzle} layout={shop.preview} activity={Activity.at(run.batch, run.tick)}>
        if run.has_started {
          <Trail shipment={run.batch.shipments[run.followed]} tick={run.tick}/>
        }
        if guide is some(level) and shop.layout.pieces.is_empty() { <Guide level={level}/> }
      </Plan>
      if shop.carry is none { <ToolCursor cell={cursor} shop={shop}/> }
      <Traffic layout={shop.layout} batch={run.batch} time={run.time}/>
      if shop.carry is some(carry) { <Carried carry={carry} shop={shop}/> }
    }
  </Stage>
}

// A dashed line for a new player to trace, along the postmaster's route.
view Guide(level: Level) {
  live cells = travel(level.model, level.parcels[0]).stops.map(stop => stop.cell)

  <path class="guide" d={geometry.route(@cells)}/>
}

// The piece in hand, facing as it would if it were put down. Unlike the cursor, it shows under a
// finger too.
view Carried(carry: Carry, shop: workshop) {
  live is_refused = moving.refusal(shop.layout, carry.from, carry.to) is not none

  piece = shop.preview.pieces.get(if @is_refused { carry.from } else { carry.to }) else return

  <g class="carried" class.refused={@is_refused} transform={geometry.translate(carry.to)}>
    <rect x="-33" y="-33" width="66" height="66" rx="10"/>
    if piece is :belt(heading) { <LooseBelt heading={heading}/> } else { <Machine piece={piece}/> }
  </g>
}

// Outlines a square, and shows faintly the machine that a click would put in place of a belt or
// of nothing.
view ToolCursor(cell: Cell, shop: workshop) {
  live piece = building.piece_for(shop.layout, cell, shop.tool)
  live has_machine = shop.layout.pieces.get(cell) is some(there) and there is not :belt(_)
  live is_refused = @piece is some(piece) and shop.layout.refusal(cell, piece) is not none

  <Cursor cell={cell} is_refused={@is_refused}>
    if @piece is some(piece) and not (@has_machine or @is_refused or shop.is_pressed) {
      <Machine piece={piece}/>
    }
  </Cursor>
}
