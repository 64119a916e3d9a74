// The three rules of the game, each with a picture.
import ../art/cutaway { Cutaway }
import ../art/fixtures { Door }
import ../art/machines { Machine }
import ../rules/notation { read_wrapping }
import ../rules/piece { Switch }

pub view Primer() {
  <ul class="primer">
    <Rule title="Last on, first off">
      view picture() {
        <Gift x={-96} layers="gbr"/>
        <Arrow x={-40}/>
        <Gift x={8} layers="gb"/>
        <Arrow x={59}/>
        <Gift x={102} layers="g"/>
      }
      "A country admits only parcels in its own color. Paper comes off in the reverse of the order "
      "it went on, so dress for the last border first."
    </Rule>
    <Rule title="Only the outside shows">
      view picture() {
        <Gift x={-100} layers="yg"/>
        <Gift x={-32} layers="rbg"/>
        <Arrow x={26}/>
        <g transform="translate(78 4)">
          <Machine piece={:switch(Switch { looks_for: :green, turn: :up, onward: :right })}/>
        </g>
      }
      "A switch sees the outermost layer, and never the address. To it, these two are the same. "
      "Directions have to travel under the paper."
    </Rule>
    <Rule title="Bare, and at its own door">
      view picture() {
        <Gift x={-58} layers=""/>
        <Arrow x={-10}/>
        <g transform="translate(46 2)"><Door address={:a} country={:red} gifts={1}/></g>
      }
      "Anything else is returned, for a fee. You pay for paper and machines too, and a lower bill "
      "earns more stars."
    </Rule>
  </ul>
}

view Rule(title: Str, picture: view(), children: view()) {
  <li>
    <svg viewBox="-140 -42 280 80" aria-hidden="true">picture()</svg>
    <h3>{title}</h3>
    <p>children()</p>
  </li>
}

view Gift(x: Int, layers: Str) {
  <g transform="translate({x} 2) scale(1.15)">
    <Cutaway address={:a} wrapping={read_wrapping(layers)}/>
  </g>
}

view Arrow(x: Int) { <path class="arrow" d="M{x - 8} 0h16m-6 -6l6 6l-6 6"/> }
