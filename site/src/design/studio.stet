// The screen for one of the player's own floors.
import router
import ../parts/dead_end { Gone }
import ../play/placard { Placard }
import ../play/screen { Screen }
import ../rules/link
import ../rules/puzzle { Puzzle }
import ../saves/wins { best_win }
import ./bar { Bar }
import ./design_words
import ./desk { desk }
import ./drafting { Drafting }
import ./share { ShareButton }

pub view Studio(id: Str) {
  live work = desk(id)
  live puzzle = link.puzzle_of(@work.design)

  if not @work.exists {
    <Gone/>
  } else if router.query("play") is none {
    <Drafting id={id} puzzle={@puzzle} work={@work}/>
  } else {
    <Trial key={@puzzle.id} id={id} puzzle={@puzzle} work={@work}/>
  }
}

// Plays the design. It starts over for each puzzle, since a run and a kept layout belong to one.
view Trial(id: Str, puzzle: Puzzle, work: desk) {
  live win = best_win(puzzle)

  <Screen
    placard={Placard {
      origin: :own,
      title: work.design.title,
      brief: design_words.standing(puzzle, wins.best(puzzle), @win.total),
      par: @win.total,
      hint: none,
    }}
    puzzle={puzzle}
    layout={work.design.layout}
    can_undo={work.can_undo}
    can_redo={work.can_redo}
    win={@win}
    on.build={work.apply(:build(value.pieces))}
    on.undo={work.undo()}
    on.redo={work.redo()}
  >
    <Bar id={id} is_playing><ShareButton design={work.design} win={@win}/></Bar>
  </Screen>
}
