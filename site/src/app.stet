import ./art/geometry
import ./art/patterns { Patterns }
import ./art/plan { Plan }
import ./levels/levels

view Page() {
  <Patterns/>
  <main class="flow">
    for level in levels.all {
      <svg viewBox={geometry.view_box(level.floor())} role="img" aria-label={level.title}>
        <Plan level={level} layout={level.model}/>
      </svg>
    }
  </main>
}
