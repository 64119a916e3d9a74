import router
import site
import widgets/toasts
import widgets/tooltips
import ./art/patterns { Patterns }
import ./home/home { Home }
import ./levels/levels
import ./play/screen { LevelScreen }

// The floor is named in the query, so the page works from any folder of any static host.
const config = site.Config { base: "./" }

view Page() {
  live floor = router.query("floor")?.to_int()

  <Patterns/>
  if @floor is some(number) and 1 <= number <= levels.all.size {
    <LevelScreen key={number} origin={:numbered(number)} level={levels.all[number - 1]}/>
  } else {
    <Home/>
  }
  <toasts.ToastList/>
  <tooltips.Tooltips/>
}
