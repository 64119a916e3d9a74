// What an author does and sees, for the page tests.
import json
import test_tabs { BrowserTab, open_tab }
import ../rules/design { Design }
import ../saves/saved_design { SavedDesign }

pub const design_key = "wrapped.design.1"

pub fn design_text(design: Design) -> Text { json.encode(SavedDesign.of(design)) }

// Opens a design that was saved earlier.
pub fn open_design(design: Design, is_playing: Bool = false) -> BrowserTab {
  tab = open_tab(if is_playing { "/?design=1&play" } else { "/?design=1" })
  tab.store(:unsent, design_key, design_text(design))
  tab
}

// What's saved for the design that the tab has open.
pub fn on_file(tab: BrowserTab) -> Design {
  (id, _) = (tab.address().cut('=').1 else panic("no design is open")).cut('&')
  text = tab.stored(:unsent, "wrapped.design.{id}") else panic("the design isn't saved")
  json.decode<SavedDesign>(text).restore()
}
