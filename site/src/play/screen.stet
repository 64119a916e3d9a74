// The screen on which one floor is played.
import icons { Icon }
import ../art/stars { Stars }
import ../rules/batch { dispatch }
import ../rules/bill { Bill }
import ../rules/level { Level }
import ./board { Board }
import ./icon_button { IconButton }
import ./inspector { Inspector }
import ./manifest { Manifest }
import ./playback { playback }
import ./progress
import ./receipt { Receipt }
import ./toolbox { Toolbox }
import ./transport { Transport }
import ./verdict { Verdict }
import ./words { money }
import ./workshop { workshop }

pub view Screen(number: Int, level: Level) {
  // A run is always of the layout as it stands, so any change to that calls the parcels back.
  live shop = workshop(level, on.change: @run.reset())
  live batch = dispatch(@shop.layout, level.parcels)
  live score = bill.score(@shop.layout, @batch)
  live run = playback(@batch, on.finish: if @score is some(total) { progress.record(level, total) })

  <div class="screen">
    <title>"{level.title} · Wrapped at Every Border"</title>
    <header>
      <a
        class="button ghost icon"
        href="./"
        aria-label="Back to the floors"
        data-tip="Back to the floors"
      >
        <Icon name={icons.arrow_left}/>
      </a>
      <h1><small>"Floor {number}"</small> " {level.title}"</h1>
      <Targets level={level}/>
      <IconButton
        label="Undo"
        icon={icons.undo_2}
        disabled={not @shop.can_undo}
        on.click={@shop.undo()}
      />
      <IconButton
        label="Redo"
        icon={icons.redo_2}
        disabled={not @shop.can_redo}
        on.click={@shop.redo()}
      />
      <IconButton
        label="Clear the floor"
        icon={icons.trash_2}
        disabled={@shop.layout.pieces.is_empty()}
        on.click={@shop.clear()}
      />
    </header>
    <main>
      <div class="notice">
        <p class="brief" class.covered={@run.is_finished}>{level.brief}</p>
        <div role="status">
          if @run.is_finished {
            <Verdict number={number} level={level} batch={@batch} score={@score}/>
          }
        </div>
      </div>
      <Board level={level} shop={@shop} run={@run}/>
      <Toolbox level={level} shop={@shop}/>
      <Transport run={@run}/>
    </main>
    <aside>
      <Inspector layout={@shop.layout} run={@run}/>
      <Manifest floor={level.floor()} run={@run}/>
      <Receipt charges={Bill.so_far(@shop.layout, @batch, @run.tick)}/>
    </aside>
  </div>
}

// What each star takes. Those that the player has earned are lit.
view Targets(level: Level) {
  live goals = ["deliver all", money(bill.budget(level.par)), money(level.par)]

  <ul class="targets" aria-label="Targets">
    for i, goal in @goals key i {
      <li class.met={progress.stars(level) > i}><Stars count={i + 1}/>{goal}</li>
    }
    if progress.best(level) is some(best) { <li class="met">"Your best: {money(best)}"</li> }
  </ul>
}
