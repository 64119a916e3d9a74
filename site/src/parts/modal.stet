// The dialog that every screen uses, with a title and a button to close it.
import icons
import widgets/dialog
import ./icon_button { IconButton }

pub view Modal(title: Str, children: view(), on.close) {
  <dialog.Dialog aria-label={title} on.close={on.close()}>
    <div class="contents">
      <header>
        <h2>{title}</h2><IconButton label="Close" icon={icons.x} on.click={on.close()}/>
      </header>
      children()
    </div>
  </dialog.Dialog>
}
