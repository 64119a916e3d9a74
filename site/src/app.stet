import router
import site
import widgets/dialog
import widgets/toasts
import widgets/tooltips
import ./art/patterns { Patterns }
import ./design/studio { Studio }
import ./friends/friend { FriendsFloor, LinkedFloor }
import ./home/home { Home }
import ./home/shelf
import ./levels/levels
import ./play/opening
import ./play/screen { LevelScreen }

// The floor is named in the query, so the page works from any folder of any static host.
const config = site.Config { base: "./" }

// No floor is deleted unless the player has said so.
claim before shelf.delete(_) { dialog.confirm returned true }

view Page() {
  live floor = router.query("floor")?.to_int()
  live guard = opening.drop_second_presses()

  <Patterns/>
  if @floor is some(number) and 1 <= number <= levels.all.size {
    <LevelScreen key={number} origin={:numbered(number)} level={levels.all[number - 1]}/>
  } else if router.query("design") is some(id) {
    <Studio key={id} id={id}/>
  } else if router.query("friend") is some(id) {
    <FriendsFloor key={id} id={id}/>
  } else if router.query("shared") is not none {
    <LinkedFloor code={router.fragment()}/>
  } else {
    <Home/>
  }
  <dialog.ConfirmDialog/>
  <toasts.ToastList/>
  <tooltips.Tooltips/>
}
