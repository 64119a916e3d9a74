// A floor from a friend, opened by its link or from the front page.
import storage
import ../parts/dead_end { DeadEnd, Gone }
import ../play/screen { LevelScreen }
import ../rules/level { Level }
import ../rules/link { Refusal }
import ../saves/keys

pub const how_to_mend = "Its save is damaged. Open its link again to mend it."

type Opening = opened(Level) | refused(Refusal)

fn opening(code: Str) -> Opening {
  level = link.open(code) catch refusal { return :refused(refusal) }
  :opened(level)
}

table sentence(refusal: Refusal) -> Str {
  :flawed(:unreadable)    => "This link is cut short or can't be read, so ask your friend to send it again."
  :flawed(:breaks_a_rule) => "This link's floor or layout breaks the rules of the game."
  :no_parcels             => "This link's floor has no parcels to deliver."
  :unsolved               => "This link's own layout doesn't deliver every parcel."
}

pub view LinkedFloor(code: Str) {
  match opening(code) {
    :opened(level) => <FriendsFloor key={code} id={level.id} arriving={code}/>
    :refused(refusal) => <DeadEnd title="This link can't be opened" reason={sentence(refusal)}/>
  }
}

// `arriving` is the link that it was opened by.
pub view FriendsFloor(id: Str, arriving: Str? = none) {
  live slot = storage.slot<Text>(
    keys.floor(:friend, id),
    "",
    from_text: read_as_is,
    to_text: write_as_is,
    area: :unsent,
  )
  live level = link.reopen(@slot.value, id)

  task receive {
    code: Text = copy (arriving else return)
    offered = link.reopen(code, id) else panic("a link was opened as another puzzle")
    @slot.change(saved => if link.takes_over(offered, saved) { saved = copy code })
  }

  if @level is some(level) {
    <LevelScreen key={id} level={level} origin={:friend}/>
  } else if @slot.found is none {
    <Gone/>
  } else {
    <DeadEnd title="This floor can't be read" reason={how_to_mend}/>
  }
}

fn read_as_is(text: Str) -> Text? { text }

fn write_as_is(text: Text) -> Text { text }
