// The bar along the top of a floor.
import icons { Icon }
import ../art/stars { Stars }
import ../parts/icon_button { IconButton }
import ../parts/words { money }
import ../rules/bill
import ./origin { Origin }

// The children are the buttons that come after Undo and Redo.
pub view Header(
  origin: Origin,
  title: Str,
  par: Int?,
  best: Int?,
  can_undo: Bool,
  can_redo: Bool,
  children: view(),
  on.undo,
  on.redo,
) {
  <header>
    <a
      class="button ghost icon"
      href="./"
      aria-label="Back to the floors"
      data-tip="Back to the floors"
    >
      <Icon name={icons.arrow_left}/>
    </a>
    <h1><small>{origin.label()}</small> " " <bdi>{title}</bdi></h1>
    if par is some(amount) { <Targets best={best} par={amount}/> }
    <div class="buttons">
      <IconButton label="Undo" icon={icons.undo_2} disabled={not can_undo} on.click={on.undo()}/>
      <IconButton label="Redo" icon={icons.redo_2} disabled={not can_redo} on.click={on.redo()}/>
      children()
    </div>
  </header>
}

// What each star takes. Those that the player has earned are lit.
view Targets(best: Int?, par: Int) {
  live goals = ["deliver all", money(bill.budget(par)), money(par)]

  <ul class="targets" aria-label="Targets">
    for i, goal in @goals key i {
      <li class.met={bill.stars(best, par) > i}><Stars count={i + 1}/>{goal}</li>
    }
    if best is some(amount) { <li class="met">"Your best: {money(amount)}"</li> }
  </ul>
}
