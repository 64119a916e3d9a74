// A design's title, size and stock.
import widgets/shortcuts
import widgets/toasts
import ../rules/design { Height, Title, Width, least_side, longest_title, most_columns, most_rows }
import ../rules/paper { Paper }
import ./desk { desk }

pub view Settings(work: desk) {
  live floor = work.design.floor()

  fn toggle(paper: Paper) {
    work.apply(:stock(Paper.all.filter(it => @floor.stock.has(it) != (it == paper))))
  }

  fn resize(width: Int, height: Int) {
    work.apply(:resize(Width.of(width) else return, Height.of(height) else return))
  }

  <section class="settings" aria-label="Settings">
    <TitleField work={work}/>
    <Side
      label="Columns"
      size={@floor.width}
      most={most_columns}
      work={work}
      on.choose={resize(value, @floor.height)}
    />
    <Side
      label="Rows"
      size={@floor.height}
      most={most_rows}
      work={work}
      on.choose={resize(@floor.width, value)}
    />
    <div class="stock" role="group" aria-label="Paper in stock">
      <span>"Paper in stock"</span>
      for paper in Paper.all {
        <button
          class="plain"
          aria-label="Stock {paper.name}"
          aria-pressed={@floor.stock.has(paper)}
          data-tip="Stock {paper.name}"
          on.click={toggle(paper)}
        >
          <svg viewBox="0 0 24 24" aria-hidden="true">
            <rect class="paper-{paper.name}" width="24" height="24" rx="5"/>
            if @floor.stock.has(paper) { <path d="M7 12.5l3.5 3.5l6.5 -8"/> }
          </svg>
        </button>
      }
    </div>
  </section>
}

// What's typed waits for Enter or for leaving the field. A <select> won't do here, since it would
// choose 10 on the way to 15, and can take 11 for another size.
view Side(label: Str, size: Int, most: Int, work: desk, on.choose: Int) {
  var typed: Text? = none
  live text: Text = @typed else "{size}"

  fn finish() {
    entry = @typed.take() else return
    if entry.to_int() is some(count) and least_side <= count <= most { return on.choose(count) }
    toasts.show("A floor has {least_side} to {most} {label.lower_ascii()}.")
  }

  // The browser's own Undo would bring back the number, and not what the resize took.
  fn press_key(event: KeyEvent) {
    match shortcuts.keys_of(event) {
      some("escape") => {}
      some("mod+z") => if @typed is none { work.undo() }
      some("mod+shift+z") => if @typed is none { work.redo() }
      else => return
    }

    @typed = none
    event.prevent_default()
  }

  <label>
    {label}
    <input
      type="number"
      inputmode="numeric"
      min={least_side}
      max={most}
      value={@text}
      on.input={@typed = value}
      on.change={finish()}
      on.blur={finish()}
      on.keydown={press_key(event)}
    />
  </label>
}

type Typing { text: Text, before: Title }

// Each letter is saved. While what's typed can't be a title, the one from before stands.
view TitleField(work: desk) {
  var typing: Typing? = none
  live text: Text = if @typing is some(it) { it.text } else { work.design.title }
  live is_invalid = Title.of(@text) is none

  fn retype(typed: Text) {
    before = if @typing is some(it) { copy it.before } else { copy work.design.title }
    @typing = Typing { text: typed, before }
    work.apply(:rename(Title.of(typed) else before))
  }

  fn finish() {
    @typing = none
    work.finish_renaming()
  }

  // Another tab can change the title too.
  task keep_up {
    restart on work.design.title

    if @typing is some(it) and (Title.of(it.text) else it.before) != work.design.title { finish() }
  }

  <label class="title">
    "Title"
    <input
      dir="auto"
      autocomplete="off"
      aria-invalid={@is_invalid}
      value={@text}
      on.input={retype(value)}
      on.blur={finish()}
    />
  </label>
  if @is_invalid {
    <p class="danger" role="alert">"A title needs 1 to {longest_title} characters."</p>
  }
}
