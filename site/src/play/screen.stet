// The screen on which one floor is played.
import widgets/shortcuts
import ../parts/playback { playback }
import ../rules/batch { dispatch }
import ../rules/bill { Bill }
import ../rules/layout { Layout }
import ../rules/level { Level }
import ../rules/puzzle { Puzzle }
import ../saves/wins { best_win }
import ../saves/worksheet { worksheet }
import ../workbench/frame { Frame }
import ../workbench/grip
import ../workbench/origin { Origin }
import ../workbench/rack { next_tool }
import ./board { Board }
import ./commands { Action }
import ./help { Hint, HowToPlay }
import ./inspector { Inspector }
import ./manifest { Manifest }
import ./placard { Placard }
import ./receipt { Receipt }
import ./tidings { Notice, PlayHeader, Tidings, steady }
import ./toolbox { Toolbox }
import ./transport { Transport }
import ./workshop { workshop }

type Overlay = hint | help

// One of the ten floors, or a friend's.
pub view LevelScreen(level: Level, origin: Origin) {
  live sheet = worksheet(level)
  live win = best_win(level.puzzle())

  <Screen
    placard={Placard.of(level, origin)}
    puzzle={level.puzzle()}
    layout={@sheet.layout}
    can_undo={@sheet.can_undo}
    can_redo={@sheet.can_redo}
    win={@win}
    on.build={@sheet.commit(value)}
    on.undo={@sheet.undo()}
    on.redo={@sheet.redo()}
  />
}

// The children go after the header.
pub view Screen(
  placard: Placard,
  puzzle: Puzzle,
  layout: Layout,
  can_undo: Bool,
  can_redo: Bool,
  win: best_win,
  children: view(),
  on.build: Layout,
  on.undo,
  on.redo,
) {
  // A run is always of the layout as it stands, so any change to that calls the parcels back.
  live shop = workshop(
    layout,
    on.build: on.build(value),
    on.undo: on.undo(),
    on.redo: on.redo(),
    on.change: @run.reset(),
  )
  live batch = dispatch(layout, puzzle.parcels)
  live score = bill.score(layout, @batch)
  live run = playback(@batch, on.finish: if @score is not none { win.record(layout) })
  live hand = grip.grip(@shop.is_pressed, on.pinch: @shop.cancel_press())
  var listener = shortcuts.Listener()
  var overlay: Overlay? = none

  live above = steady(
    Tidings {
      placard,
      best: wins.best(puzzle),
      finished: if @run.is_finished { @batch } else { none },
      score: @score,
    },
    is_held: @hand.is_holding,
  )

  fn perform(chosen: Action) {
    match chosen {
      :belt => @shop.pick(:belt)
      :wrapper => @shop.pick(next_tool(toolbox.wrappers(puzzle), @shop.tool))
      :unwrapper => @shop.pick(:unwrapper)
      :switch => @shop.pick(next_tool(toolbox.switches(puzzle, placard.hint), @shop.tool))
      :eraser => @shop.pick(:eraser)
      :mover => @shop.pick(:mover)
      :run => @run.play_or_pause()
      :undo => @shop.undo()
      :redo => @shop.redo()
      :cancel => @shop.cancel_press()
      :hint => @overlay = :hint
      :help => @overlay = :help
    }
  }

  <Frame
    floor_title={placard.title}
    hand={@hand}
    on.keydown={if @listener.press(event, commands.all) is some(id) { perform(id) }}
  >
    view top() {
      <PlayHeader
        tidings={@above.tidings}
        shop={@shop}
        best_layout={win.layout}
        can_undo={can_undo}
        can_redo={can_redo}
        on.choose={perform(value)}
      />
      children()
      match @overlay {
        some(:hint) => if placard.hint is some(level) {
          <Hint level={level} setter={placard.origin.setter()} on.close={@overlay = none}/>
        }
        some(:help) => <HowToPlay on.close={@overlay = none}/>
        none => {}
      }
    }
    view notice() { <Notice tidings={@above.tidings}/> }
    view side() {
      if @run.can_run {
        <Inspector layout={layout} run={@run}/>
        <Manifest floor={puzzle.floor} run={@run}/>
      }
      <Receipt charges={Bill.so_far(layout, @batch, @run.tick)}/>
    }
    <Board
      puzzle={puzzle}
      shop={@shop}
      run={@run}
      hand={@hand}
      guide={if placard.origin == :numbered(1) { placard.hint } else { none }}
    />
    <Toolbox puzzle={puzzle} hint={placard.hint} shop={@shop}/>
    <Transport run={@run}/>
  </Frame>
}
