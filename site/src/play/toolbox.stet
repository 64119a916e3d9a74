// The player's tools, under the floor.
import icons { Icon }
import ../art/machines { Machine }
import ../parts/words
import ../rules/bill
import ../rules/building { Tool }
import ../rules/level { Level }
import ../rules/paper { Paper }
import ../rules/piece { Switch }
import ../rules/puzzle { Puzzle }
import ../workbench/rack { Drawer, Rack, ToolButton }
import ./workshop { workshop }

pub fn wrappers(puzzle: Puzzle) -> List<Tool> {
  puzzle.floor.stock.map(paper => Tool.wrapper(paper))
}

// An author's layout may have a switch for a paper that no parcel wears. The player is offered that
// too, or they might be unable to match its bill.
pub fn switches(puzzle: Puzzle, hint: Level?) -> List<Tool> {
  papers = Paper.all.filter(paper => {
    puzzle.papers().has(paper)
      or (hint is some(level)
        and level.model.pieces.any((_, piece) => building.tool_for(piece) == :switch(paper)))
  })

  papers.map(paper => Tool.switch(paper)) + [Tool.switch(none)]
}

pub view Toolbox(puzzle: Puzzle, hint: Level?, shop: workshop) {
  <Rack>
    <Tools title="Belt" price={bill.belt_price} tools={[Tool.belt]} shop={shop}/>
    if not puzzle.floor.stock.is_empty() {
      <Tools title="Wrap" price={bill.wrapper_price} tools={wrappers(puzzle)} shop={shop}/>
    }
    <Tools title="Unwrap" price={bill.unwrapper_price} tools={[Tool.unwrapper]} shop={shop}/>
    <Tools title="Switch" price={bill.switch_price} tools={switches(puzzle, hint)} shop={shop}/>
    // These two stay side by side, wherever the row wraps.
    <div class="tools">
      <Tools title="Erase" price={none} tools={[Tool.eraser]} shop={shop}/>
      <Tools title="Move" price={none} tools={[Tool.mover]} shop={shop}/>
    </div>
  </Rack>
}

view Tools(title: Str, price: Int?, tools: List<Tool>, shop: workshop) {
  <Drawer title={title} price={price}>
    for i, tool in tools key i {
      <ToolButton
        label={words.tool_name(tool)}
        is_in_hand={shop.tool == tool}
        on.pick={shop.pick(tool)}
      >
        <ToolPicture tool={tool}/>
      </ToolButton>
    }
  </Drawer>
}

pub view ToolPicture(tool: Tool) {
  if tool == :eraser {
    <Icon name={icons.eraser}/>
  } else if tool == :mover {
    <Icon name={icons.move}/>
  } else {
    <svg class="picture" viewBox="-34 -34 68 68" aria-hidden="true">
      match tool {
        :wrapper(paper) => <Machine piece={:wrapper(paper, :right)}/>
        :unwrapper => <Machine piece={:unwrapper(:right)}/>
        :switch(looks_for) => <Machine
          piece={:switch(Switch { looks_for, turn: :up, onward: :right })}
        />
        else => {
          <rect class="rubber" x="-27" y="-17" width="54" height="34" rx="3"/>
          <path class="chevrons" d="M-13 -7l7 7l-7 7M6 -7l7 7l-7 7"/>
        }
      }
    </svg>
  }
}
