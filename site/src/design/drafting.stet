// The screen on which a floor is designed.
import icons
import widgets/shortcuts { Command }
import ../art/plan { Plan }
import ../parts/icon_button { IconButton }
import ../parts/modal { Modal }
import ../rules/brush { Brush }
import ../rules/editing
import ../rules/grid { Cell }
import ../rules/link
import ../rules/puzzle { Puzzle }
import ../saves/wins { best_win }
import ../workbench/frame { Brief, Frame }
import ../workbench/grip
import ../workbench/header { Header }
import ../workbench/rack { next_tool }
import ../workbench/stage { Cursor, Stage }
import ../workbench/zooming { Zooming }
import ./bar { Bar }
import ./design_words
import ./desk { desk }
import ./easel { easel }
import ./palette { Palette }
import ./parcels { ParcelList }
import ./settings { Settings }
import ./share { ShareButton }

type Action = pick(List<Brush>) | undo | redo | cancel | help

const keys: List<Command<Action>> = [
  Command { id: Action.pick([:gap]), label: "Gap", keys: "g" },
  Command { id: Action.pick([:land(none)]), label: "Yard", keys: "y" },
  Command { id: Action.pick(palette.countries), label: "Country, and then the next", keys: "l" },
  Command { id: Action.pick(palette.chutes), label: "Chute, and then the next", keys: "c" },
  Command { id: Action.pick(palette.doors), label: "Door, and then the next", keys: "d" },
  Command { id: Action.pick([:crossing]), label: "Crossing", keys: "x" },
  Command { id: Action.pick([:eraser]), label: "Eraser", keys: "e" },
  Command { id: Action.undo, label: "Undo", keys: "mod+z" },
  Command { id: Action.redo, label: "Redo", keys: "mod+shift+z" },
  Command { id: Action.cancel, label: "Call off a drag", keys: "escape" },
  Command { id: Action.help, label: "How to design", keys: "?" },
]

pub view Drafting(id: Str, puzzle: Puzzle, work: desk) {
  live paints = easel(work.design, on.change: work.apply(value))
  live hand = grip.grip(@paints.is_pressed, on.pinch: @paints.call_off())
  var listener = shortcuts.Listener()
  var shows_help = false

  fn perform(chosen: Action) {
    if chosen is not :pick(_) { @paints.call_off() }
    match chosen {
      :pick(brushes) => @paints.pick(next_tool(brushes, @paints.brush))
      :undo => work.undo()
      :redo => work.redo()
      :cancel => {}
      :help => @shows_help = true
    }
  }

  <Frame
    floor_title={work.design.title}
    hand={@hand}
    on.keydown={if @listener.press(event, keys) is some(chosen) { perform(chosen) }}
  >
    view top() {
      <Header
        origin={:own}
        title={work.design.title}
        par={none}
        best={none}
        can_undo={work.can_undo}
        can_redo={work.can_redo}
        on.undo={perform(:undo)}
        on.redo={perform(:redo)}
      >
        <IconButton
          label="How to design"
          icon={icons.circle_question_mark}
          on.click={perform(:help)}
        />
      </Header>
      <Bar id={id} is_playing={false}><Share key={puzzle.id} puzzle={puzzle} work={work}/></Bar>
      if @shows_help { <HowToDesign on.close={@shows_help = false}/> }
    }
    view notice() { <DesignBrief key={puzzle.id} puzzle={puzzle}/> }
    view side() {
      <Settings work={work}/>
      <ParcelList work={work}/>
    }
    <Stage
      layout={work.design.layout}
      start={Cell { x: 0, y: 0 }}
      caption={design_words.brush_help(@paints.brush)}
      hand={@hand}
      on.gesture={@paints.follow(value)}
    >
      view drawing(cursor) {
        is_refused = @paints.brush.dragged(puzzle.floor, [cursor]) is :fix(_, fixture)
          and editing.refusal(puzzle.floor, cursor, fixture) is not none
        <Plan puzzle={link.puzzle_of(@paints.preview)} layout={@paints.preview.layout} shows_gaps/>
        <Cursor cell={cursor} is_refused={is_refused}/>
      }
    </Stage>
    <Palette paints={@paints}/>
  </Frame>
}

// A kept layout's slot can't change its key, so this and the next view start over for each puzzle.
view Share(puzzle: Puzzle, work: desk) {
  live win = best_win(puzzle, tells_of_damage: false)

  <ShareButton design={work.design} win={@win}/>
}

view DesignBrief(puzzle: Puzzle) {
  live win = best_win(puzzle)

  <Brief text={design_words.standing(puzzle, wins.best(puzzle), @win.total)}/>
}

view HowToDesign(on.close) {
  <Modal title="How to design" on.close={on.close()}>
    <div class="columns">
      <div>
        <p>
          "Drag to paint the ground, and click to place chutes, doors and crossings. Lands may touch, "
          "and that border is checked too. Then add parcels, and win the floor to share it."
        </p>
        <p>
          "With the keys, tab to the floor and move with the arrows. Hold Shift to paint as you go. "
          "Enter uses the brush, and Delete erases. + and - zoom, and 0 shows the whole floor."
        </p>
        <Zooming/>
      </div>
      <shortcuts.Sheet commands={keys}/>
    </div>
  </Modal>
}
