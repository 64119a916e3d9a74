// A finished floor that runs over and over, to show the idea at a glance.
import icons
import ../art/geometry
import ../art/plan { Activity, Plan }
import ../art/traffic { Traffic }
import ../levels/front_page { demo }
import ../parts/icon_button { IconButton }
import ../parts/playback { playback }
import ../rules/batch { dispatch }

// It opens at a moment when there are parcels all along the belts.
const opening_tick = 11

pub view Showcase() {
  live run = playback(dispatch(demo.model, demo.parcels), on.finish: @run.play_or_pause())

  task start {
    @run.go_to(opening_tick)
    if not Window.matches_media("(prefers-reduced-motion: reduce)") { @run.play_or_pause() }
  }

  <figure class="showcase" class.rolling={@run.is_playing}>
    <svg viewBox={geometry.view_box(demo.floor())} role="img" aria-label={demo.title}>
      <Plan
        puzzle={demo.puzzle()}
        layout={demo.model}
        activity={Activity.at(@run.batch, @run.tick)}
      />
      <Traffic layout={demo.model} batch={@run.batch} time={@run.time}/>
    </svg>
    <IconButton
      label={if @run.is_playing { "Stop the belts" } else { "Start the belts" }}
      icon={if @run.is_playing { icons.pause } else { icons.play }}
      on.click={@run.play_or_pause()}
    />
  </figure>
}
