// A puzzle that's ready to be played, with a layout that does the job.
import ./batch { dispatch }
import ./bill
import ./floor { Floor }
import ./layout { Layout }
import ./notation
import ./paper { Paper }
import ./puzzle { Puzzle }
import ./tariff
import ./trip { Parcel }

pub data Level {
  key id: Text,  // Saved work is filed under this, so it mustn't change.
  title: Text,
  brief: Text,
  hint: Text,
  parcels: List<Parcel>,
  model: Layout,  // The postmaster's layout, or a friend's. It needn't be the cheapest there is.
  par: Int,       // The bill for that layout.
}

// A level as it's written in the source, in the terms of notation.stet.
pub data WrittenLevel {
  id: Str,
  title: Str,
  brief: Str = "",
  hint: Str = "",
  stock: List<Paper> = [:red, :green, :blue, :gold],
  parcels: Str,
  floor: Str,
  model: Str,
}

pub fn WrittenLevel.finish(self) -> Level {
  claim result.par == tariff.for_clean_run(result.model, dispatch(result.model, result.parcels))

  floor = notation.read_floor(@floor, stock: @stock)
  parcels = notation.read_parcels(floor, @parcels)
  model = notation.read_layout(floor, @model)
  par = bill.score(model, dispatch(model, parcels)) else panic("the postmaster's layout fails")
  Level { id: @id, title: @title, brief: @brief, hint: @hint, parcels, model, par }
}

pub fn Level.floor(self) -> read Floor { @model.floor }

pub fn Level.puzzle(self) -> Puzzle { Puzzle { id: @id, floor: @floor(), parcels: @parcels } }
