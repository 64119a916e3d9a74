// The floors that the player has opened from links.
import ../friends/friend
import ../rules/link
import ./cards { Deletable, FloorCard, Gallery, Record, Unreadable }
import ./shelf { shelf }

pub view FromFriends(saves: shelf) {
  <Gallery
    title="From friends"
    note={
      if saves.texts.is_empty() { "Open a friend's link, and its floor is kept here." } else { "" }
    }
  >
    for id, code in saves.texts { <FriendCard id={id} code={code} saves={saves}/> }
  </Gallery>
}

view FriendCard(id: Str, code: Str, saves: shelf) {
  live level = link.reopen(code, id)
  live title: Text = @level?.title else "Unreadable floor"

  <Deletable
    title={@title}
    on.delete={saves.ask_to_delete(
      id,
      @title,
      "Your layout there goes too. Its link will still open it.",
    )}
  >
    if @level is some(level) {
      <FloorCard to="?friend={id}" title={@title} puzzle={level.puzzle()}>
        <Record puzzle={level.puzzle()} par={level.par}/>
      </FloorCard>
    } else {
      <Unreadable title={@title} advice={friend.how_to_mend}/>
    }
  </Deletable>
}
