// The player's own floors, and the ways to start another.
import icons { Icon }
import ../art/geometry
import ../art/plan { Plan }
import ../design/desk
import ../levels/levels
import ../parts/modal { Modal }
import ../rules/design { Design }
import ../rules/layout { Layout }
import ../rules/link
import ../rules/puzzle { Puzzle }
import ../saves/damage
import ../saves/saved_design { SavedDesign }
import ../saves/wins { best_win }
import ./cards { Deletable, FloorCard, Gallery, Record }
import ./shelf { shelf }

pub view YourFloors(friends: shelf) {
  var is_copying = false
  live saves = shelf(:design)
  live salvaged = @saves.texts.map(
    (id, text) => (copy id, SavedDesign.salvage(text) else panic("any text can be salvaged"))
  )
  live notice = damage.notice(
    if @salvaged.all(it => it.1.is_whole()) { none } else { "some of a design is missing" }
  )

  <Gallery title="Your floors" note="Design one, win it, and send it to a friend.">
    <div class="new">
      <Icon name={icons.pencil_ruler}/>
      <button on.click={desk.start(Design.blank())}>
        <Icon name={icons.plus}/>"Start a blank floor"
      </button>
      <button on.click={@is_copying = true}><Icon name={icons.copy_plus}/>"Copy a floor"</button>
    </div>
    for (id, saved) in @salvaged key id {
      <DesignCard id={id} design={saved.restore()} saves={@saves}/>
    }
  </Gallery>
  if @is_copying {
    <Modal title="Copy a floor" on.close={@is_copying = false}>
      <div class="originals">
        for i, level in levels.all {
          <Original source="Floor {i + 1}" title={level.title} puzzle={level.puzzle()}/>
        }
        for (id, saved) in @salvaged key id {
          design = saved.restore()
          <Original source="Your floor" title={design.title} puzzle={link.puzzle_of(design)}/>
        }
        for id, code in friends.texts {
          level = link.reopen(code, id) else continue
          <Original source="From a friend" title={level.title} puzzle={level.puzzle()}/>
        }
      </div>
    </Modal>
  }
}

view DesignCard(id: Str, design: Design, saves: shelf) {
  live puzzle = link.puzzle_of(design)

  <Deletable
    title={design.title}
    on.delete={saves.ask_to_delete(
      id,
      design.title,
      "This can't be undone. Any link that you've shared will still work.",
    )}
  >
    <FloorCard to="?design={id}" title={design.title} puzzle={@puzzle}>
      <DesignRecord key={@puzzle.id} puzzle={@puzzle}/>
    </FloorCard>
  </Deletable>
}

view DesignRecord(puzzle: Puzzle) {
  live win = best_win(puzzle, tells_of_damage: false)

  if @win.total is some(par) {
    <Record puzzle={puzzle} par={par}/>
  } else if puzzle.parcels.is_empty() {
    "It has no parcels yet"
  } else {
    "Win it to share it"
  }
}

view Original(source: Str, title: Str, puzzle: Puzzle) {
  <button
    class="plain original"
    aria-label="{source}: {title}"
    on.click={desk.start(Design.copied(title, puzzle.floor, copy puzzle.parcels))}
  >
    <svg viewBox={geometry.view_box(puzzle.floor)} aria-hidden="true">
      <Plan puzzle={puzzle} layout={Layout(puzzle.floor)}/>
    </svg>
    <small>{source}</small>
    <bdi>{title}</bdi>
  </button>
}
