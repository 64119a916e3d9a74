// What there is to solve: a floor, and the batch that has to cross it.
import ./floor { Address, Floor }
import ./grid { Cell }
import ./paper { Paper }
import ./trip { Parcel }

// A best and its kept layout are filed under the id.
pub data Puzzle { key id: Text, floor: Floor, parcels: List<Parcel> }

// The doors that a chute's parcels are meant for.
pub fn Puzzle.addresses_from(self, chute: Cell) -> List<Address> {
  Address.all.filter(address => @parcels.any(it => it.origin == chute and it.address == address))
}

// The papers that a parcel on this floor could ever be wearing.
pub fn Puzzle.papers(self) -> List<Paper> {
  Paper.all.filter(paper => {
    @floor.stock.has(paper) or @parcels.any(parcel => parcel.wrapping.layers.has(paper))
  })
}
