// The screen on which one floor is played.
import icons { Icon }
import ../rules/level { Level }
import ./board { Board }
import ./toolbox { Toolbox }
import ./workshop { workshop }

pub view Screen(number: Int, level: Level) {
  live shop = workshop(level)

  <div class="screen">
    <title>"{level.title} · Wrapped at Every Border"</title>
    <header>
      <h1><small>"Floor {number}"</small> " {level.title}"</h1>
      <IconButton
        label="Undo"
        icon={icons.undo_2}
        disabled={not @shop.can_undo}
        on.click={@shop.undo()}
      />
      <IconButton
        label="Redo"
        icon={icons.redo_2}
        disabled={not @shop.can_redo}
        on.click={@shop.redo()}
      />
      <IconButton
        label="Clear the floor"
        icon={icons.trash_2}
        disabled={@shop.layout.pieces.is_empty()}
        on.click={@shop.clear()}
      />
    </header>
    <main>
      <p class="brief">{level.brief}</p>
      <Board level={level} shop={@shop}/>
      <Toolbox level={level} shop={@shop}/>
    </main>
  </div>
}

view IconButton(label: Str, icon: icons.Drawing, ...button) {
  <button class="ghost icon" aria-label={label} data-tip={label} ...><Icon name={icon}/></button>
}
