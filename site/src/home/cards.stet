// The front page's sections of floors, with a card for each.
import icons
import ../art/geometry
import ../art/plan { Plan }
import ../art/stars { Stars }
import ../parts/icon_button { IconButton }
import ../parts/words { money }
import ../rules/bill
import ../rules/layout { Layout }
import ../rules/puzzle { Puzzle }
import ../saves/wins

pub view Gallery(title: Str, note: Str, children: view()) {
  <section aria-label={title} tabindex="-1">
    <h2>{title} <small>" {note}"</small></h2>
    <div class="floors">children()</div>
  </section>
}

pub view FloorCard(to: Href, title: Str, puzzle: Puzzle, children: view()) {
  <a class="floor" href={to}>
    <svg class="map" viewBox={geometry.view_box(puzzle.floor)} aria-hidden="true">
      <Plan puzzle={puzzle} layout={Layout(puzzle.floor)}/>
    </svg>
    <b><bdi>{title}</bdi></b>
    <span class="record">children()</span>
  </a>
}

pub view Record(puzzle: Puzzle, par: Int) {
  <Stars count={bill.stars(wins.best(puzzle), par)}/>
  if wins.best(puzzle) is some(best) {
    "Best {money(best)}, par {money(par)}"
  } else {
    "Par {money(par)}"
  }
}

pub view Deletable(title: Str, children: view(), on.delete) {
  <div class="deletable">
    children()
    <IconButton label="Delete {title}" icon={icons.trash_2} on.click={on.delete()}/>
  </div>
}

pub view Unreadable(title: Str, advice: Str) {
  <div class="floor"><b>{title}</b><span class="record">{advice}</span></div>
}
