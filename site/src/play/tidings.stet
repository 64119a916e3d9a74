// What's said above the floor in play. The end of a run changes it, and so the room that it takes.
import icons { Icon }
import ../parts/icon_button { IconButton }
import ../rules/batch { Batch }
import ../rules/layout { Layout }
import ../workbench/frame { Brief }
import ../workbench/header { Header }
import ./commands { Action }
import ./placard { Placard }
import ./verdict { Verdict }
import ./workshop { workshop }

// `finished` is the batch, once its run has ended.
pub data Tidings { placard: Placard, best: Int?, finished: Batch?, score: Int? }

// None of it changes while the floor is held, or the floor would move from under the pointer.
pub helper steady(latest: Tidings, is_held: Bool) {
  var frozen: Tidings? = none

  pub live tidings = @frozen else latest

  task freeze {
    restart on is_held

    @frozen = if is_held { latest } else { none }
  }
}

pub view PlayHeader(
  tidings: Tidings,
  shop: workshop,
  best_layout: Layout?,
  can_undo: Bool,
  can_redo: Bool,
  on.choose: Action,
) {
  <Header
    origin={tidings.placard.origin}
    title={tidings.placard.title}
    par={tidings.placard.par}
    best={tidings.best}
    can_undo={can_undo}
    can_redo={can_redo}
    on.undo={on.choose(:undo)}
    on.redo={on.choose(:redo)}
  >
    <IconButton
      label="Clear the floor"
      icon={icons.trash_2}
      disabled={shop.layout.pieces.is_empty()}
      on.click={shop.clear()}
    />
    <IconButton
      label="Back to my best"
      icon={icons.trophy}
      disabled={best_layout is none or best_layout == shop.layout}
      on.click={shop.replace_layout(best_layout else return)}
    />
    if tidings.placard.hint is not none {
      <button class="ghost" on.click={on.choose(:hint)}>
        <Icon name={icons.lightbulb}/>"Hint"
      </button>
    }
    <IconButton label="How to play" icon={icons.circle_question_mark} on.click={on.choose(:help)}/>
  </Header>
}

pub view Notice(tidings: Tidings) {
  <Brief text={tidings.placard.brief} is_covered={tidings.finished is not none}/>
  <div role="status">
    if tidings.finished is some(sent) {
      <Verdict placard={tidings.placard} batch={sent} score={tidings.score}/>
    }
  </div>
}
