// The second press of a double click lands on the screen that the first has opened, which the
// player hasn't yet seen. Stet drops some such presses, but not those on a floor.
import browser
import router

const within_time = 500ms
const within_pixels = 50.0

pub helper drop_second_presses() {
  var last_click: MouseEvent? = none
  var opened_by: MouseEvent? = none  // The click that opened this screen, while that's recent.
  var is_dropping = false            // Whether the latest press was a second one.

  task time_opening {
    restart on router.url

    @opened_by = @last_click.take()
    await next_draw()
    await sleep(within_time)
    @opened_by = none
  }

  task listen {
    window.on_pointerdown(event => press(event), capture: true)
    window.on_click(event => click(event), capture: true)
  }

  // A slider follows a finger unless this is dropped too. It's brief, since it slows scrolling.
  task listen_for_touches {
    run while @opened_by is not none

    window.on_touchstart(event => if @is_dropping { drop(event) }, capture: true, passive: false)
  }

  fn press(event: MouseEvent) {
    @is_dropping = @opened_by is some(first)
      and (event.client_x - first.client_x).hypot(event.client_y - first.client_y) <= within_pixels
    if @is_dropping { drop(event) }
  }

  // A click by the keys has no press, and its `detail` is 0.
  fn click(event: MouseEvent) {
    if @is_dropping and event.detail > 0 { drop(event) } else { @last_click = event }
  }
}

fn drop(event: Event) {
  event.prevent_default()
  event.stop_propagation()
}
