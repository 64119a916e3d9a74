// Every parcel of the batch, with its layers and its fate.
import fields
import icons { Icon }
import extra/data_table
import ../art/cutaway { CutawayPicture }
import ../rules/batch { Shipment }
import ../rules/floor { Floor }
import ./playback { playback }
import ./words

data Line { number: Int, route: Text, status: Text }
Line is fields.Fields

pub view Manifest(floor: Floor, run: playback) {
  live columns = [
    data_table.column("number", "Parcel"),
    data_table.column("route", "Route"),
    data_table.column("status", "Fate", cell_class: "wrap"),
  ]
  live lines = List.filled_by(run.batch.shipments.size, i => {
    shipment = run.batch.shipments[i]
    Line {
      number: i + 1,
      route: route(floor, shipment),
      status: words.status(floor, shipment, run.tick),
    }
  })

  live table = data_table.table(@lines, line => "{line.number}", @columns)

  <data_table.Table table={@table} label="Manifest" cards={false} class="manifest light">
    view cell(line, field) {
      shipment = run.batch.shipments[line.number - 1]
      match field {
        "number" => <ParcelCell number={line.number} shipment={shipment} tick={run.tick}/>
        "route" => <span class="route">{line.route}</span>
        else => <FateCell status={line.status} shipment={shipment} tick={run.tick}/>
      }
    }
  </data_table.Table>
}

fn route(floor: Floor, shipment: Shipment) -> Text {
  parcel = shipment.trip.parcel
  some(:chute(number)) = floor.fixture_at(parcel.origin) else panic("a parcel has no chute")
  "{number} → {parcel.address.letter}"
}

view ParcelCell(number: Int, shipment: Shipment, tick: Int) {
  <span class="parcel">
    <span class="number">"{number}"</span>
    <CutawayPicture
      address={shipment.trip.parcel.address}
      wrapping={shipment.stop_at(tick).wrapping}
    />
  </span>
}

view FateCell(status: Str, shipment: Shipment, tick: Int) {
  live fate = shipment.fate_at(tick)
  live is_delivered = @fate is some(:delivered)

  <span
    class="fate"
    class.delivered={@is_delivered}
    class.returned={@fate is not none and not @is_delivered}
  >
    if @fate is not none {
      <Icon name={if @is_delivered { icons.check } else { icons.undo_2 }}/>
    }
    {status}
  </span>
  <small class="layers">{words.layers(shipment.stop_at(tick).wrapping)}</small>
}
