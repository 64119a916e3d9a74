// The controls that run a batch, and move back and forth through it.
import icons { Icon }
import ../parts/icon_button { IconButton }
import ../parts/playback { playback }

pub view Transport(run: playback) {
  <div class="transport">
    <button class="primary" disabled={not run.can_run} on.click={run.play_or_pause()}>
      <Icon name={if run.is_playing { icons.pause } else { icons.play }}/>
      {play_label(run.is_playing, run.has_started, run.is_finished)}
    </button>
    <IconButton
      label="Back to the start"
      icon={icons.skip_back}
      disabled={not run.has_started}
      on.click={run.go_to(0)}
    />
    <input
      type="range"
      aria-label="Time"
      min="0"
      max={run.last_tick}
      value={run.tick}
      disabled={not run.can_run}
      on.input={run.go_to(value)}
    />
    <IconButton
      label="Skip to the end"
      icon={icons.skip_forward}
      disabled={run.is_finished or not run.can_run}
      on.click={run.go_to(run.last_tick)}
    />
    <button class="ghost speed" aria-label="Speed {run.speed}×" on.click={run.change_speed()}>
      "{run.speed}×"
    </button>
  </div>
}

table play_label(is_playing: Bool, has_started: Bool, is_finished: Bool) -> Str {
  true | _    | _    => "Pause"
  _    | _    | true => "Run again"
  _    | true | _    => "Resume"
  _    | _    | _    => "Run the batch"
}
