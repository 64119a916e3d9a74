// Which country a crossing is signed for.
import ./floor { Floor }
import ./grid { Cell, Heading }
import ./laws
import ./layout { Layout }
import ./paper { Paper }
import ./trip { Parcel, Trip }

// The country whose sign and barrier a crossing has, if it has any.
pub fn signed_for(floor: Floor, crossing: Cell, heading: Heading) -> Paper? {
  floor.country_at(crossing.toward(heading)) else floor.country_at(crossing)
}

// A parcel that's refused as it leaves a crossing is refused by the country on the sign.
pub proof fn no_sign_misleads(layout: Layout, parcel: Parcel, trip: Trip) {
  require laws.is_lawful(layout, parcel, trip)

  spec cell = trip.last_stop().cell
  claim if trip.fate is :refused(country)
      and layout.floor.fixture_at(cell) is some(:crossing(heading)) {
    signed_for(layout.floor, cell, heading) == country
  }
}
