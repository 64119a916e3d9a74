// The bar along the top of a floor.
import icons { Icon }
import ../art/stars { Stars }
import ../rules/bill
import ../rules/layout { Layout }
import ../rules/level { Level }
import ./icon_button { IconButton }
import ./progress
import ./words { money }
import ./workshop { workshop }

pub view Header(number: Int, level: Level, shop: workshop, best_layout: Layout?, on.hint, on.help) {
  <header>
    <a
      class="button ghost icon"
      href="./"
      aria-label="Back to the floors"
      data-tip="Back to the floors"
    >
      <Icon name={icons.arrow_left}/>
    </a>
    <h1><small>"Floor {number}"</small> " {level.title}"</h1>
    <Targets level={level}/>
    <div class="buttons">
      <IconButton
        label="Undo"
        icon={icons.undo_2}
        disabled={not shop.can_undo}
        on.click={shop.undo()}
      />
      <IconButton
        label="Redo"
        icon={icons.redo_2}
        disabled={not shop.can_redo}
        on.click={shop.redo()}
      />
      <IconButton
        label="Clear the floor"
        icon={icons.trash_2}
        disabled={shop.layout.pieces.is_empty()}
        on.click={shop.clear()}
      />
      <IconButton
        label="Back to my best"
        icon={icons.trophy}
        disabled={best_layout is none or best_layout == shop.layout}
        on.click={shop.replace_layout(best_layout else return)}
      />
      <button class="ghost" on.click={on.hint()}><Icon name={icons.lightbulb}/>"Hint"</button>
      <IconButton label="How to play" icon={icons.circle_question_mark} on.click={on.help()}/>
    </div>
  </header>
}

// What each star takes. Those that the player has earned are lit.
view Targets(level: Level) {
  live goals = ["deliver all", money(bill.budget(level.par)), money(level.par)]

  <ul class="targets" aria-label="Targets">
    for i, goal in @goals key i {
      <li class.met={progress.stars(level) > i}><Stars count={i + 1}/>{goal}</li>
    }
    if progress.best(level.puzzle()) is some(best) { <li class="met">"Your best: {money(best)}"</li> }
  </ul>
}
