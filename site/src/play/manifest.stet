// Every parcel of the batch, with its layers and its fate.
import fields
import icons { Icon }
import extra/data_table
import ../art/cutaway { CutawayPicture }
import ../parts/playback { playback }
import ../parts/words
import ../rules/batch { Shipment }
import ../rules/floor { Floor }

data Line { number: Int, route: Text, status: Text }
Line is fields.Fields

pub view Manifest(floor: Floor, run: playback) {
  live columns = [
    data_table.column("number", "Parcel"),
    data_table.column("route", "Route"),
    data_table.column("status", "Fate"),
  ]
  live lines = List.filled_by(run.batch.shipments.size, i => {
    shipment = run.batch.shipments[i]
    Line {
      number: i + 1,
      route: route(floor, shipment),
      status: words.status(floor, shipment, run.tick),
    }
  })

  live table = data_table.table(@lines, line => "{line.number}", @columns)

  <data_table.Table table={@table} label="Manifest" cards={false} class="manifest light">
    view cell(line, field) {
      shipment = run.batch.shipments[line.number - 1]
      match field {
        "number" => <ParcelCell number={line.number} shipment={shipment} run={run}/>
        "route" => <span class="route">{line.route}</span>
        else => <FateCell status={line.status} shipment={shipment} tick={run.tick}/>
      }
    }
  </data_table.Table>
}

fn route(floor: Floor, shipment: Shipment) -> Text {
  parcel = shipment.trip.parcel
  some(:chute(number)) = floor.fixture_at(parcel.origin) else panic("a parcel has no chute")
  "{number} → {parcel.address.letter}"
}

// The button covers its whole row.
view ParcelCell(number: Int, shipment: Shipment, run: playback) {
  <button
    class="plain row-link parcel"
    aria-label="Follow parcel {number}"
    aria-current={run.followed == number - 1}
    on.click={run.follow(number - 1)}
  >
    <span class="number">"{number}"</span>
    <CutawayPicture
      address={shipment.trip.parcel.address}
      wrapping={shipment.stop_at(run.tick).wrapping}
    />
  </button>
}

view FateCell(status: Str, shipment: Shipment, tick: Int) {
  live fate = shipment.fate_at(tick)
  live is_delivered = @fate is some(:delivered)

  <span class="fate" class.delivered={@is_delivered} class.returned={shipment.is_returned_by(tick)}>
    if @fate is not none {
      <Icon name={if @is_delivered { icons.check } else { icons.undo_2 }}/>
    }
    {status}
  </span>
  <small class="layers">{words.layers(shipment.stop_at(tick).wrapping)}</small>
}
