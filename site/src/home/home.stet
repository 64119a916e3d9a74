// The front page: what the game is, and the floors to choose from.
import icons { Icon }
import ../art/geometry
import ../art/plan { Plan }
import ../art/stars { Stars }
import ../levels/levels
import ../play/progress
import ../play/words { money }
import ../rules/layout { Layout }
import ../rules/level { Level }
import ./primer { Primer }
import ./showcase { Showcase }

pub view Home() {
  live earned = levels.all.sum(level => progress.stars(level))

  <main>
    <title>"Wrapped at Every Border"</title>
    <header>
      <div>
        <h1>"Wrapped at " <em>"Every Border"</em></h1>
        <p>
          "Lay out conveyors that can read only a parcel's outermost wrapper. Add and remove layers "
          "so that every gift arrives bare at the right door."
        </p>
        <StartLink/>
      </div>
      <Showcase/>
    </header>
    <section>
      <h2 class="sr-only">"The rules"</h2>
      <Primer/>
    </section>
    <section>
      <h2>"The floors" <small>" {@earned} of {3 * levels.all.size} stars"</small></h2>
      <div class="floors">
        for i, level in levels.all { <FloorCard number={i + 1} level={level}/> }
      </div>
    </section>
  </main>
}

// Leads to the first floor that has the fewest stars.
view StartLink() {
  live fewest = levels.all.map(level => progress.stars(level)).min()
  live number = 1 + (levels.all.find_where(level => progress.stars(level) == @fewest) else 0)

  <a class="button primary start" href="?floor={@number}">
    if @number == 1 and @fewest == 0 { "Start sorting" } else { "Go on to floor {@number}" }
    <Icon name={icons.arrow_right}/>
  </a>
}

view FloorCard(number: Int, level: Level) {
  <a class="floor" href="?floor={number}">
    <svg class="map" viewBox={geometry.view_box(level.floor())} aria-hidden="true">
      <Plan puzzle={level.puzzle()} layout={Layout(level.floor())}/>
    </svg>
    <b>"{number}. {level.title}"</b>
    <span class="record">
      <Stars count={progress.stars(level)}/>
      if progress.best(level.puzzle()) is some(best) {
        "Best {money(best)}, par {money(level.par)}"
      } else {
        "Par {money(level.par)}"
      }
    </span>
  </a>
}
