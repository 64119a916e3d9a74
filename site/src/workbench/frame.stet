// The parts of a floor's screen, whether it's being played or designed.
import ./grip { grip }

pub view Frame(
  floor_title: Str,
  hand: grip,
  top: view(),
  notice: view(),
  children: view(),
  side: view(),
  ...div,
) {
  <div
    class="screen"
    on.pointerdown={hand.press_anywhere(event)}
    on.pointerup={hand.lift_anywhere(event)}
    on.pointercancel={hand.lift_anywhere(event)}
    ...
  >
    <title>"{floor_title} · Wrapped at Every Border"</title>
    top()
    <main>
      <div class="notice">notice()</div>
      children()
    </main>
    <aside>side()</aside>
  </div>
}

pub view Brief(text: Str, is_covered: Bool = false) {
  <p class="brief" class.covered={is_covered}>{text}</p>
}
