// Chutes, crossings and doors, each drawn around the origin.
import ../rules/floor { Address }
import ../rules/grid { Heading }
import ../rules/paper { Paper }
import ./geometry

pub view Chute(number: Int, addresses: List<Address>) {
  <g class="chute">
    <path class="mouth" d="M14 -20L31 -17V17L14 20z"/>
    <rect class="hopper" x="-32" y="-27" width="52" height="54" rx="8"/>
    <text class="numeral" x="-6" y="-1">"{number}"</text>
    <rect class="label" x="-28" y="6" width="44" height="16" rx="4"/>
    <text class="bound-for" class.crowded={addresses.size > 4} x="-6" y="18">
      {bound_for(addresses)}
    </text>
  </g>
}

fn bound_for(addresses: [Address]) -> Text {
  letters = addresses.map(address => "{address.letter}")
  match letters.size {
    0 => "empty"
    1 | 2 => "to {letters.join(" ")}"
    3 => letters.join(" ")
    else => letters.join("")
  }
}

// This goes under the belt.
pub view Bridge(heading: Heading) {
  <rect class="deck" transform={geometry.rotate(heading)} x="-30" y="-23" width="60" height="46"/>
}

// A free port has no barrier. In the top row there's no room for a signpost.
pub view Customs(
  heading: Heading,
  country: Paper?,
  checks_on_leaving: Bool,
  is_open: Bool,
  is_in_top_row: Bool,
) {
  // The barrier is on the side where parcels are stopped.
  live shift = if checks_on_leaving { 33 } else { 0 }

  <g class="customs" class.open={is_open}>
    if not is_in_top_row { <path class="post" d="M0 -34v11"/> }
    <g class.lowered={is_in_top_row}>
      <rect
        class="sign sign-{country?.name else "yard"}"
        x="-31"
        y="-52"
        width="62"
        height="19"
        rx="4"
      />
      <text class="country" y="-38.5">{country?.country else "Free port"}</text>
    </g>
    <g transform={geometry.rotate(heading)}>
      <path class="chevron" d="M6 -7l7 7l-7 7"/>
      if country is some(paper) {
        <rect
          class="barrier paper-{paper.name}"
          x={@shift - 16}
          y="-22"
          width="9"
          height="44"
          rx="3"
        />
        <circle class="hinge" cx={F64(@shift) - 11.5} cy="-21" r="5"/>
      }
    </g>
  </g>
}

pub view Door(address: Address, country: Paper?, gifts: Int) {
  <g class="door" class.lit={gifts > 0}>
    <path class="walls" d="M-22 -8h44v34h-44z"/>
    <rect class="chimney" x="11" y="-29" width="8" height="14"/>
    <path class="roof paper-{country?.name else "none"}" d="M-29 -6L0 -30L29 -6z"/>
    <path class="doorway" d="M-13 26V9a13 11 0 0 1 26 0V26z"/>
    <text class="address" y="20">"{address.letter}"</text>
    if gifts > 0 {
      <g class="tally" key={gifts}>
        <circle cx="-21" cy="-21" r="11"/>
        <text x="-21" y="-16">"{gifts}"</text>
      </g>
    }
  </g>
}
