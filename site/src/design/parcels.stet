// A design's batch, as a list to add to, change and put in order.
import icons { Icon }
import extra/sortable { Sortable }
import ../art/cutaway { CutawayPicture }
import ../parts/icon_button { IconButton }
import ../parts/words
import ../rules/design { Parcels, most_chutes, most_parcels }
import ../rules/floor { Address, Floor }
import ../rules/paper { Paper }
import ../rules/trip { Parcel }
import ../rules/wrapping { Wrapping }
import ./desk { desk }

data Row { id: Int, index: Int, parcel: Parcel }

pub view ParcelList(work: desk) {
  // Parcels have no ids of their own. These move with them, so that a row keeps the focus.
  var ids = List.filled_by(most_parcels, i => Int(i))
  live batch: List<Parcel> = work.design.parcels
  live rows = List.filled_by(@batch.size, i => Row { id: @ids[i], index: i, parcel: @batch[i] })
  live next = next_parcel(work.design.floor(), @batch)

  fn change(make_change: fn(edit List<Parcel>)) {
    var changed = copy @batch
    make_change(edit changed)
    work.apply(:batch(Parcels.of(changed) else return))
  }

  fn move(from: Int, to: Int) {
    change(it => shift(edit it, from, to))
    shift(edit @ids, from, to)
  }

  <section class="parcels light" aria-label="Batch" tabindex="-1">
    <header>
      <h2>"Parcels" <small>" {@batch.size} of {most_parcels}"</small></h2>
      <button
        disabled={@next is none}
        on.click={if @next is some(parcel) { change(it => it.push(parcel)) }}
      >
        <Icon name={icons.plus}/>
        "Add a parcel"
      </button>
    </header>
    if @batch.is_empty() {
      <p>
        if @next is none {
          "Place a chute and a door, and then add a parcel."
        } else {
          "There's nothing to deliver yet."
        }
      </p>
    } else {
      <Sortable
        items={@rows}
        id={row => row.id}
        name={row => "Parcel {row.index + 1}"}
        label="Parcels"
        by_handle_only
        class="rows"
        on.move={move(value.from.index, value.to.index)}
      >
        view row(line) {
          <ParcelRow
            number={line.index + 1}
            parcel={line.parcel}
            floor={work.design.floor()}
            on.change={change(it => it[line.index] = value)}
            on.remove={change(it => _ = it.remove(line.index))}
          />
        }
      </Sortable>
    }
  </section>
}

fn shift<T>(edit items: List<T>, from: Int, to: Int) {
  item = items.remove(from)
  items.insert(to, item)
}

// A new parcel is bare, and goes the way of the one before it.
fn next_parcel(floor: Floor, batch: [Parcel]) -> Parcel? {
  if batch.size >= most_parcels { return none }
  if batch.last() is some(last) { return Parcel { ..last, wrapping: Wrapping.bare() } }
  origin = try floor.find(:chute(try chutes(floor).first()))
  Parcel { origin, address: try doors(floor).first(), wrapping: Wrapping.bare() }
}

fn chutes(floor: Floor) -> List<Int> {
  List
    .filled_by(most_chutes, i => Int(i + 1))
    .filter(number => floor.find(:chute(number)) is not none)
}

fn doors(floor: Floor) -> List<Address> {
  Address.all.filter(address => floor.find(:door(address)) is not none)
}

view ParcelRow(number: Int, parcel: Parcel, floor: Floor, on.change: Parcel, on.remove) {
  fn rewrap(wrapping: Wrapping?) {
    on.change(Parcel { ..parcel, wrapping: wrapping else return })
  }

  some(:chute(chute)) = floor.fixture_at(parcel.origin) else return

  <div class="parcel">
    <span class="place">"{number}"</span>
    <CutawayPicture class="picture" address={parcel.address} wrapping={parcel.wrapping}/>
    <div class="controls">
      <select
        aria-label="Chute of parcel {number}"
        value={chute}
        on.change={on.change(Parcel { ..parcel, origin: floor.find(:chute(value)) else return })}
      >
        for choice in chutes(floor) { <option value="{choice}">"From {choice}"</option> }
      </select>
      <select
        aria-label="Door of parcel {number}"
        value={parcel.address}
        on.change={on.change(Parcel { ..parcel, address: value })}
      >
        for choice in doors(floor) { <option value={choice.name}>"to {choice.letter}"</option> }
      </select>
      <IconButton label="Remove parcel {number}" icon={icons.trash_2} on.click={on.remove()}/>
    </div>
    <div
      class="controls"
      role="group"
      aria-label="Parcel {number} is {words.layers(parcel.wrapping)}"
    >
      for paper in Paper.all {
        <button
          class="plain sheet"
          aria-label="Wrap parcel {number} in {paper.name}"
          data-tip="Wrap in {paper.name}"
          disabled={parcel.wrapping.wrapped(paper) is none}
          on.click={rewrap(parcel.wrapping.wrapped(paper))}
        >
          <svg viewBox="0 0 24 24" aria-hidden="true">
            <rect class="paper-{paper.name}" width="24" height="24" rx="5"/>
            <path d="M7 12h10M12 7v10"/>
          </svg>
        </button>
      }
      <IconButton
        label="Unwrap parcel {number}"
        icon={icons.scissors}
        disabled={parcel.wrapping.is_bare()}
        on.click={rewrap(parcel.wrapping.unwrapped())}
      />
    </div>
  </div>
}
