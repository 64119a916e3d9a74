// What a layout costs to build and to run, and how many stars that earns.
import ./batch { Batch, Shipment }
import ./layout { Layout }
import ./tariff

pub const belt_price = 1
pub const wrapper_price = 5
pub const unwrapper_price = 4
pub const switch_price = 8
pub const sheet_price = 2
pub const return_fee = 25

pub data Bill {
  belts: Int,
  wrappers: Int,
  unwrappers: Int,
  switches: Int,
  sheets: Int = 0,
  returns: Int = 0,
}

// The bill before any parcel has been sent.
pub fn Bill.to_build(layout: Layout) -> Bill {
  claim result.for_machines() == tariff.for_machines(layout)
  claim result.sheets == 0 and result.returns == 0

  Bill {
    belts: layout.pieces.count((_, piece) => piece is :belt(_)),
    wrappers: layout.pieces.count((_, piece) => piece is :wrapper(_, _)),
    unwrappers: layout.pieces.count((_, piece) => piece is :unwrapper(_)),
    switches: layout.pieces.count((_, piece) => piece is :switch(_)),
  }
}

pub fn Bill.so_far(layout: Layout, batch: Batch, tick: Int) -> Bill {
  claim result.for_machines() == tariff.for_machines(layout)
  claim result.for_paper() == tariff.for_paper(layout, batch, tick)
  claim result.for_returns() == tariff.for_returns(batch, tick)
  claim result.total()
    == tariff.for_machines(layout)
      + tariff.for_paper(layout, batch, tick)
      + tariff.for_returns(batch, tick)

  Bill {
    ..Bill.to_build(layout),
    sheets: batch.shipments.sum(shipment => sheets_used(layout, shipment, tick)),
    returns: batch.returned_by(tick),
  }
}

// Paper that the sender put on is free, and paper that's taken off isn't refunded.
fn sheets_used(layout: Layout, shipment: Shipment, tick: Int) -> Int {
  claim result == tariff.sheets(layout, tariff.stops_by(shipment, tick))

  made = shipment.trip.stops[..shipment.stops_made(tick)]
  made.count(stop => layout.pieces.get(stop.cell) is some(:wrapper(_, _)))
}

pub fn Bill.for_machines(self) -> Int {
  @belts * belt_price
    + @wrappers * wrapper_price
    + @unwrappers * unwrapper_price
    + @switches * switch_price
}

pub fn Bill.for_paper(self) -> Int { @sheets * sheet_price }

pub fn Bill.for_returns(self) -> Int { @returns * return_fee }

pub fn Bill.total(self) -> Int { @for_machines() + @for_paper() + @for_returns() }

// The total for a finished batch. However cheap it was, it doesn't count if a gift went astray.
pub fn score(layout: Layout, batch: Batch) -> Int? {
  claim (result is not none)
    == (every shipment in batch.shipments { shipment.trip.fate == :delivered })
  claim if result is some(total) { total == tariff.for_clean_run(layout, batch) }

  if batch.shipments.any(shipment => shipment.trip.fate != :delivered) { return none }
  Bill.so_far(layout, batch, batch.end()).total()
}

// The most that earns two stars is a fifth over par.
pub fn budget(par: Int) -> Int {
  claim if par >= 0 { 5 * result <= 6 * par < 5 * (result + 1) }

  par + par / 5
}

pub fn stars(total: Int?, par: Int) -> Int {
  claim 0 <= result <= 3 and (result == 0) == (total is none)
  claim if total is some(paid) and par >= 0 {
    (result == 3) == (paid <= par) and (result >= 2) == (5 * paid <= 6 * par)
  }

  paid = total else return 0
  if paid <= par { 3 } else if paid <= budget(par) { 2 } else { 1 }
}

pub proof fn saving_money_never_costs_a_star(cheaper: Int, dearer: Int, par: u32) {
  require cheaper <= dearer
  claim stars(cheaper, par) >= stars(dearer, par)
}
