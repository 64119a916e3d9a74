// The front page: what the game is, and the floors to choose from.
import icons { Icon }
import ../levels/levels
import ../parts/primer { Primer }
import ../saves/wins
import ./cards { FloorCard, Gallery, Record }
import ./from_friends { FromFriends }
import ./shelf
import ./showcase { Showcase }
import ./yours { YourFloors }

pub view Home() {
  live earned = levels.all.sum(level => wins.stars(level))
  live friends = shelf.shelf(:friend)

  <main>
    <title>"Wrapped at Every Border"</title>
    <header>
      <div>
        <h1>"Wrapped at " <em>"Every Border"</em></h1>
        <p>
          "Lay out conveyors that can read only a parcel's outermost wrapper. Add and remove layers "
          "so that every gift arrives bare at the right door."
        </p>
        <StartLink/>
      </div>
      <Showcase/>
    </header>
    <section>
      <h2 class="sr-only">"The rules"</h2>
      <Primer/>
    </section>
    <Gallery title="The floors" note="{@earned} of {3 * levels.all.size} stars">
      for i, level in levels.all {
        <FloorCard to="?floor={i + 1}" title="{i + 1}. {level.title}" puzzle={level.puzzle()}>
          <Record puzzle={level.puzzle()} par={level.par}/>
        </FloorCard>
      }
    </Gallery>
    <YourFloors friends={@friends}/>
    <FromFriends saves={@friends}/>
  </main>
}

// Leads to the first floor that has the fewest stars.
view StartLink() {
  live fewest = levels.all.map(level => wins.stars(level)).min()
  live number = 1 + (levels.all.find_where(level => wins.stars(level) == @fewest) else 0)

  <a class="button primary start" href="?floor={@number}">
    if @number == 1 and @fewest == 0 { "Start sorting" } else { "Go on to floor {@number}" }
    <Icon name={icons.arrow_right}/>
  </a>
}
