import site
import widgets/toasts
import widgets/tooltips
import ./art/patterns { Patterns }
import ./levels/levels
import ./play/screen { Screen }

// The floor is named in the query, so the page works from any folder of any static host.
const config = site.Config { base: "./" }

view Page(floor: Int = 1) at "/" {
  <Patterns/>
  if levels.all.get(floor - 1) is some(level) { <Screen key={floor} number={floor} level={level}/> }
  <toasts.ToastList/>
  <tooltips.Tooltips/>
}
