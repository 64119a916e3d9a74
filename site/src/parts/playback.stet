// Plays a batch that has already been worked out, like a film.
import ../rules/batch { Batch }

const ticks_per_second = 3.0

pub helper playback(dispatched: Batch, on.finish) {
  pub live batch = dispatched
  pub var time = 0.0
  pub var is_playing = false
  pub var speed = 1
  var chosen: Int? = none

  pub live can_run = not @batch.shipments.is_empty()

  // The last parcel takes a tick to leave the floor.
  pub live last_tick = @batch.end() + 1
  pub live tick = @time.floor().to_int_clamped(0, @last_tick)
  pub live has_started = @is_playing or @time > 0.0
  pub live is_finished = @tick == @last_tick

  // Unless the player has chosen a parcel, the one to look at is the first that has gone wrong.
  pub live followed =
    @chosen else @batch.shipments.find_where(shipment => shipment.is_returned_by(@tick)) else 0

  pub fn follow(index: Int) { @chosen = index }

  pub fn reset() {
    go_to(0)
    @chosen = none
  }

  pub fn play_or_pause() {
    if not @can_run { return }
    if @is_finished { @time = 0.0 }
    @is_playing = not @is_playing
  }

  pub fn go_to(moment: Int) {
    @is_playing = false
    @time = F64(moment)
    if @is_finished { on.finish() }
  }

  pub fn change_speed() {
    @speed = if @speed == 4 { 1 } else { 2 * @speed }
  }

  task roll {
    run while @is_playing

    var last_frame = await Window.next_frame()
    loop {
      now = await Window.next_frame()

      // A hidden tab gets no frames, so a long gap counts as a short one.
      @time += min(now - last_frame, 250.0) / 1000.0 * ticks_per_second * F64(@speed)
      last_frame = now
      if @is_finished { go_to(@last_tick) }
    }
  }
}
