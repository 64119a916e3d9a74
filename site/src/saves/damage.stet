// Telling the player about a save that's damaged.
import widgets/toasts

// `loss` is what the damage has cost, if there is any. The notice stays until it's dismissed, the
// save is replaced, or its owner goes.
pub helper notice(loss: Str?) {
  task tell {
    restart on loss

    text = "Part of a save couldn't be read, so {loss else return}."
    _ = await toasts.show_with_button(text, "OK", kind: :warning, duration: 0s)
  }
}
