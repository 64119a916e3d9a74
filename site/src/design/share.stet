// The button that shares a design, and the dialog with its link.
import browser
import icons { Icon }
import router
import ../parts/modal { Modal }
import ../parts/words { money }
import ../rules/design { Design }
import ../rules/editing { edited }
import ../rules/link
import ../saves/wins { best_win }

// The link has the layout that earned the best, whatever is on the floor now.
pub view ShareButton(design: Design, win: best_win) {
  var site: Text? = none  // The site's address, while the dialog is open.

  <button
    class.primary={win.layout is not none}
    disabled={win.layout is none}
    on.click={@site = "{window.origin}{router.url.cut('?').0}"}
  >
    <Icon name={icons.send}/>
    "Share"
  </button>
  if @site is some(site) and win.layout is some(layout) and win.total is some(par) {
    <LinkModal
      address="{site}?shared#{link.write(edited(design, :build(layout.pieces)))}"
      par={par}
      on.close={@site = none}
    />
  }
}

view LinkModal(address: Str, par: Int, on.close) {
  var outcome = ""

  action copy_link() {
    skip if running

    @outcome = if await Clipboard.write(address) {
      "Copied."
    } else {
      "This browser wouldn't copy it. Select the link, and copy it by hand."
    }
  }

  <Modal title="Send it to a friend" on.close={on.close()}>
    <p class="share">
      "This link holds the whole floor as it is now, with a par of {money(par)} and your best layout as "
      "its hint. Nothing that you edit or delete later will change it."
    </p>
    <textarea readonly aria-label="Link" value={address}></textarea>
    <div class="row">
      <button class="primary" autofocus on.click={copy_link()}>
        <Icon name={icons.link}/>"Copy the link"
      </button>
      <span role="status">{@outcome}</span>
    </div>
  </Modal>
}
