// The row under a floor, which has a player's tools or a designer's brushes.
import ../parts/words

pub view Rack(is_crowded: Bool = false, children: view()) {
  <div class="toolbox" class.crowded={is_crowded}>children()</div>
}

pub view ToolButton(label: Str, is_in_hand: Bool, children: view(), on.pick) {
  <button
    class="plain tool"
    aria-label={label}
    aria-pressed={is_in_hand}
    data-tip={label}
    on.click={on.pick()}
  >
    children()
  </button>
}

pub view Drawer(title: Str, price: Int? = none, children: view()) {
  <div class="drawer" role="group" aria-label={title}>
    <div class="tools">children()</div>
    <p>
      {title}
      if price is some(amount) { " " <span>{words.money(amount)}</span> }
    </p>
  </div>
}

// The tool after the one in hand, or the first if that isn't among them. A floor with no stock has
// no wrappers to pick.
pub fn next_tool<T: Equal + Copy>(tools: [T], in_hand: T) -> T {
  index = tools.find(in_hand) else return (tools.first() else in_hand)
  tools[(index + 1) % tools.size]
}
