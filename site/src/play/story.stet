// One parcel's trip, told as the things that happened to it.
import ../parts/words
import ../rules/batch { Shipment }
import ../rules/layout { Layout }
import ../rules/piece { Piece }
import ../rules/trip { Stop, Trip }
import ../rules/wrapping { Wrapping, max_layers }

pub data Event { tick: Int, text: Text, wrapping: Wrapping, is_change_of_paper: Bool = false }

// The events up to this tick. There's always at least one.
pub fn so_far(layout: Layout, shipment: Shipment, tick: Int) -> List<Event> {
  stops = shipment.trip.stops
  start = stops[0].wrapping
  text = if start.is_bare() { "It sets out bare." } else { "It sets out in {words.layers(start)}." }
  var events = List<Event>()
  events.push(Event { tick: shipment.departure, text, wrapping: start, is_change_of_paper: true })

  for i in 1..shipment.stops_made(tick) {
    (before, here) = (stops[i - 1], stops[i])
    events.push(Event {
      tick: shipment.departure + i,
      text: what_happened(layout, before, here) else continue,
      wrapping: here.wrapping,
      is_change_of_paper: here.wrapping != before.wrapping,
    })
  }

  if shipment.fate_at(tick) is not none {
    wrapping = shipment.trip.last_stop().wrapping
    events.push(Event { tick: shipment.end(), text: ending(shipment.trip), wrapping })
  }

  events
}

fn what_happened(layout: Layout, before: Stop, here: Stop) -> Text? {
  match layout.pieces.get(here.cell) {
    some(:wrapper(paper, _)) => "A wrapper adds {paper.name}."
    some(:unwrapper(_)) => "An unwrapper takes off the {outside(before)}."
    some(:switch(switch)) => {
      way = Piece.switch(switch).exit(here.wrapping.outermost())
      "A switch sees that it's {outside(here)}, and sends it {way.name}."
    }
    else => {
      country = try layout.floor.country_at(here.cell)
      if layout.floor.country_at(before.cell) == country { return none }
      "{country.country} sees {country.name}, and lets it in."
    }
  }
}

fn ending(trip: Trip) -> Text {
  (last, address) = (trip.last_stop(), trip.parcel.address.letter)
  match trip.fate {
    :delivered => "It reached door {address} with no wrapping left."
    :wrong_door(door) => "It was meant for door {address}, but it went to door {door.letter}."
    :still_wrapped =>
      "It reached door {address}, but it was still in {words.layers(last.wrapping)}."
    :refused(paper) => "{paper.country} admits only {paper.name}, and it was {outside(last)}."
    :stranded => "It stopped on a square that has no belt."
    :fell => "Its belt led over the edge of the floor."
    :back_at_chute => "Its belt led back into a chute."
    :too_thick => "It met a wrapper when it already had all {max_layers} layers."
    :nothing_to_unwrap => "It met an unwrapper when it was already bare."
    :circling => "It was going round and round, and getting nowhere."
  }
}

fn outside(stop: Stop) -> Str { words.outside(stop.wrapping.outermost()) }
