// The screen on which one floor is played.
import icons
import ../rules/batch { dispatch }
import ../rules/bill { Bill }
import ../rules/level { Level }
import ./board { Board }
import ./icon_button { IconButton }
import ./inspector { Inspector }
import ./manifest { Manifest }
import ./playback { playback }
import ./receipt { Receipt }
import ./toolbox { Toolbox }
import ./transport { Transport }
import ./workshop { workshop }

pub view Screen(number: Int, level: Level) {
  // A run is always of the layout as it stands, so any change to that calls the parcels back.
  live shop = workshop(level, on.change: @run.reset())
  live batch = dispatch(@shop.layout, level.parcels)
  live run = playback(@batch)

  <div class="screen">
    <title>"{level.title} · Wrapped at Every Border"</title>
    <header>
      <h1><small>"Floor {number}"</small> " {level.title}"</h1>
      <IconButton
        label="Undo"
        icon={icons.undo_2}
        disabled={not @shop.can_undo}
        on.click={@shop.undo()}
      />
      <IconButton
        label="Redo"
        icon={icons.redo_2}
        disabled={not @shop.can_redo}
        on.click={@shop.redo()}
      />
      <IconButton
        label="Clear the floor"
        icon={icons.trash_2}
        disabled={@shop.layout.pieces.is_empty()}
        on.click={@shop.clear()}
      />
    </header>
    <main>
      <p class="brief">{level.brief}</p>
      <Board level={level} shop={@shop} run={@run}/>
      <Toolbox level={level} shop={@shop}/>
      <Transport run={@run}/>
    </main>
    <aside>
      <Inspector layout={@shop.layout} run={@run}/>
      <Manifest floor={level.floor()} run={@run}/>
      <Receipt charges={Bill.so_far(@shop.layout, @batch, @run.tick)}/>
    </aside>
  </div>
}
