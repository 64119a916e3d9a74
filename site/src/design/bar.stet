// The switch between designing a floor and playing it. The children go beside it.
import icons { Icon }
import router

pub view Bar(id: Str, is_playing: Bool, children: view()) {
  // Each screen draws its own bar, so the focus has to be handed on.
  fn switch_to(address: Href, button: Str) {
    router.replace(address)
    Window.focus(button)
  }

  <div class="bar">
    <div class="segmented modes" role="group" aria-label="Mode">
      <button
        id="to-design"
        aria-pressed={not is_playing}
        on.click={switch_to("?design={id}", "to-design")}
      >
        <Icon name={icons.pencil_ruler}/>
        "Design"
      </button>
      <button
        id="to-play"
        aria-pressed={is_playing}
        on.click={switch_to("?design={id}&play", "to-play")}
      >
        <Icon name={icons.play}/>
        "Play"
      </button>
    </div>
    children()
  </div>
}
