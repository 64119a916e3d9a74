// The screen on which one floor is played.
import widgets/shortcuts
import ../rules/batch { dispatch }
import ../rules/bill { Bill }
import ../rules/level { Level }
import ./board { Board }
import ./commands { Action }
import ./fingers { fingers }
import ./header { Header }
import ./help { Help, Hint }
import ./inspector { Inspector }
import ./kept { kept }
import ./manifest { Manifest }
import ./playback { playback }
import ./receipt { Receipt }
import ./toolbox { Toolbox }
import ./transport { Transport }
import ./verdict { Verdict }
import ./words { money }
import ./workshop { workshop }

type Overlay = hint | help

pub view Screen(number: Int, level: Level) {
  // A run is always of the layout as it stands, so any change to that calls the parcels back.
  live shop = workshop(level, on.change: @run.reset())
  live batch = dispatch(@shop.layout, level.parcels)
  live score = bill.score(@shop.layout, @batch)
  live best = kept(level.puzzle())
  live run = playback(@batch, on.finish: if @score is not none { @best.record(@shop.layout) })
  live hand = fingers(on.pinch: @shop.cancel_press())
  var listener = shortcuts.Listener()
  var overlay: Overlay? = none

  fn perform(chosen: Action) {
    match chosen {
      :belt => @shop.pick(:belt)
      :wrapper => @shop.pick(commands.next_tool(toolbox.wrappers(level.puzzle()), @shop.tool))
      :unwrapper => @shop.pick(:unwrapper)
      :switch => @shop.pick(commands.next_tool(toolbox.switches(level.puzzle()), @shop.tool))
      :eraser => @shop.pick(:eraser)
      :run => @run.play_or_pause()
      :undo => @shop.undo()
      :redo => @shop.redo()
      :cancel => @shop.cancel_press()
      :hint => @overlay = :hint
      :help => @overlay = :help
    }
  }

  <div
    class="screen"
    on.keydown={if @listener.press(event, commands.all) is some(id) { perform(id) }}
    on.pointerdown={@hand.land_anywhere(event)}
    on.pointerup={@hand.lift(event)}
    on.pointercancel={@hand.lift(event)}
  >
    <title>"{level.title} · Wrapped at Every Border"</title>
    <Header
      number={number}
      level={level}
      shop={@shop}
      best_layout={@best.layout}
      on.hint={perform(:hint)}
      on.help={perform(:help)}
    />
    <main>
      <div class="notice">
        <p class="brief" class.covered={@run.is_finished}>{level.brief}</p>
        <div role="status">
          if @run.is_finished {
            <Verdict number={number} level={level} batch={@batch} score={@score}/>
          }
        </div>
      </div>
      <Board puzzle={level.puzzle()} shop={@shop} run={@run} hand={@hand} guide={if number == 1 { level } else { none }}/>
      <Toolbox puzzle={level.puzzle()} shop={@shop}/>
      <Transport run={@run}/>
    </main>
    <aside>
      <Inspector layout={@shop.layout} run={@run}/>
      <Manifest floor={level.floor()} run={@run}/>
      <Receipt charges={Bill.so_far(@shop.layout, @batch, @run.tick)}/>
    </aside>
    match @overlay {
      some(:hint) => <Hint level={level} on.close={@overlay = none}/>
      some(:help) => <Help on.close={@overlay = none}/>
      none => {}
    }
  </div>
}
