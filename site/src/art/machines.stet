// The wrapper, the unwrapper and the switch, each drawn around the origin.
import ../rules/grid { Heading }
import ../rules/paper { Paper }
import ../rules/piece { Piece, Switch }
import ./geometry

// A belt has no body of its own, since belts.stet draws them all.
pub view Machine(piece: Piece) {
  match piece {
    :belt(_) => {}
    :wrapper(paper, heading) => <Wrapper paper={paper} heading={heading}/>
    :unwrapper(heading) => <Unwrapper heading={heading}/>
    :switch(switch) => <SwitchEye switch={switch}/>
  }
}

view Wrapper(paper: Paper, heading: Heading) {
  <g class="wrapper">
    <Housing/>
    <path
      class="sheet paper-{paper.name}"
      d="M-14 -10h28v25l-4.7 -3l-4.6 3l-4.7 -3l-4.7 3l-4.6 -3l-4.7 3z"
    />
    <rect class="sheet paper-{paper.name}" x="-17" y="-17" width="34" height="11" rx="5"/>
    <path class="plus" d="M-5 3h10M0 -2v10"/>
    <Spout heading={heading}/>
  </g>
}

view Unwrapper(heading: Heading) {
  <g class="unwrapper">
    <Housing/>
    <g class="scissors">
      <circle cx="-7" cy="9" r="4.5"/>
      <circle cx="7" cy="9" r="4.5"/>
      <path d="M-4.5 5L8 -14M4.5 5L-8 -14"/>
    </g>
    <Spout heading={heading}/>
  </g>
}

// The iris and the larger arrow are in the paper that the switch looks for.
view SwitchEye(switch: Switch) {
  <g class="switch">
    <circle class="shadow" cy="3" r="21"/>
    <circle class="housing" r="21"/>
    <path class="eye" d="M-17 0Q0 -20 17 0Q0 20 -17 0z"/>
    <circle class="iris paper-{switch.looks_for?.name else "none"}" r="8.5"/>
    if switch.looks_for is none { <path class="ribbon" d="M-8 0h16M0 -8v16"/> }
    <Spout heading={switch.onward}/>
    <path
      class="turn paper-{switch.looks_for?.name else "none"}"
      transform={geometry.rotate(switch.turn)}
      d="M19 -13L35 0L19 13z"
    />
    if switch.looks_for is none {
      <path class="ribbon" transform={geometry.rotate(switch.turn)} d="M20 0h12M24 -8v16"/>
    }
  </g>
}

view Housing() {
  <rect class="shadow" x="-23" y="-20" width="46" height="46" rx="9"/>
  <rect class="housing" x="-23" y="-23" width="46" height="46" rx="9"/>
}

view Spout(heading: Heading) {
  <path class="spout" transform={geometry.rotate(heading)} d="M22 -7L30 0L22 7z"/>
}
