// The bar along the top of a floor.
import icons { Icon }
import ../art/stars { Stars }
import ../rules/bill
import ../rules/layout { Layout }
import ./icon_button { IconButton }
import ./placard { Origin }
import ./words { money }
import ./workshop { workshop }

// The children are the buttons that come after Undo and Redo.
pub view Header(
  origin: Origin,
  title: Str,
  par: Int?,
  best: Int?,
  can_undo: Bool,
  can_redo: Bool,
  children: view(),
  on.undo,
  on.redo,
) {
  <header>
    <a
      class="button ghost icon"
      href="./"
      aria-label="Back to the floors"
      data-tip="Back to the floors"
    >
      <Icon name={icons.arrow_left}/>
    </a>
    <h1><small>{origin.label()}</small> " " <bdi>{title}</bdi></h1>
    if par is some(amount) { <Targets best={best} par={amount}/> }
    <div class="buttons">
      <IconButton label="Undo" icon={icons.undo_2} disabled={not can_undo} on.click={on.undo()}/>
      <IconButton label="Redo" icon={icons.redo_2} disabled={not can_redo} on.click={on.redo()}/>
      children()
    </div>
  </header>
}

pub view PlayButtons(shop: workshop, best_layout: Layout?, has_hint: Bool, on.hint, on.help) {
  <IconButton
    label="Clear the floor"
    icon={icons.trash_2}
    disabled={shop.layout.pieces.is_empty()}
    on.click={shop.clear()}
  />
  <IconButton
    label="Back to my best"
    icon={icons.trophy}
    disabled={best_layout is none or best_layout == shop.layout}
    on.click={shop.replace_layout(best_layout else return)}
  />
  if has_hint {
    <button class="ghost" on.click={on.hint()}><Icon name={icons.lightbulb}/>"Hint"</button>
  }
  <IconButton label="How to play" icon={icons.circle_question_mark} on.click={on.help()}/>
}

// What each star takes. Those that the player has earned are lit.
view Targets(best: Int?, par: Int) {
  live goals = ["deliver all", money(bill.budget(par)), money(par)]

  <ul class="targets" aria-label="Targets">
    for i, goal in @goals key i {
      <li class.met={bill.stars(best, par) > i}><Stars count={i + 1}/>{goal}</li>
    }
    if best is some(amount) { <li class="met">"Your best: {money(amount)}"</li> }
  </ul>
}
