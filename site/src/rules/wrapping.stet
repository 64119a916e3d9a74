// The paper around a gift. Other files can't write `layers`, so the only changes that can ever be
// made to a wrapping are to add a layer on the outside, and to take the outside one off.
import json { Json }
import ./paper { Paper }

pub const max_layers = 5

// The innermost layer is first.
pub type Wrapping { pub readonly layers: List<Paper> }
  claim @layers.size <= max_layers

pub Wrapping is Json

pub fn Wrapping.bare() -> Wrapping { Wrapping { layers: [] } }

// Returns none if there are too many layers.
pub fn Wrapping.of(layers: [Paper]) -> Wrapping? {
  claim if result is some(made) { made.layers == layers } else { layers.size > max_layers }

  if layers.size > max_layers { return none }
  Wrapping { layers }
}

pub fn Wrapping.is_bare(self) -> Bool { @layers.is_empty() }

// This is all that a switch or a border gets to see.
pub fn Wrapping.outermost(self) -> Paper? { @layers.last() }

// Returns none if the parcel is already as thick as it can be.
pub fn Wrapping.wrapped(self, paper: Paper) -> Wrapping? {
  claim (result is none) == (@layers.size == max_layers)
  claim if result is some(thicker) { thicker.layers == @layers + [paper] }

  if @layers.size == max_layers { return none }
  Wrapping { layers: @layers + [paper] }
}

// Returns none if there's nothing to take off.
pub fn Wrapping.unwrapped(self) -> Wrapping? {
  claim (result is none) == @layers.is_empty()
  claim if result is some(thinner) { thinner.layers == @layers[..@layers.size - 1] }

  if @is_bare() { return none }
  Wrapping { layers: @layers[..@layers.size - 1] }
}

// The last paper to go on is the first to come off, and it leaves the parcel just as it was before.
pub proof fn last_on_is_first_off(before: Wrapping, paper: Paper) {
  claim if before.wrapped(paper) is some(after) {
    after.outermost() == paper and after.unwrapped() == before
  }
}
