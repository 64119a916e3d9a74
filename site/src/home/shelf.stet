// All the saves of one kind, for the front page to list and delete.
import page { Storage }
import storage
import widgets/dialog
import ../saves/keys { FloorKind }

// `texts` has each floor's save, by its id.
pub helper shelf(kind: FloorKind) {
  pub var texts = saved_under(kind.prefix)
  live other_tabs = storage.watch(kind.prefix, on.outside_change: @texts = saved_under(kind.prefix))

  pub action ask_to_delete(id: Text, title: Text, detail: Text) {
    skip if running

    if await dialog.confirm(
      "Delete “{title}”?",
      detail: detail,
      accept: "Delete",
      is_destructive: true,
    ) {
      delete(keys.deleted_with(kind, id))
      @texts = saved_under(kind.prefix)
    }
  }
}

// A slot may keep spare copies, under its own key with a dot and a word after it.
fn saved_under(prefix: Str) -> Map<Text, Text> {
  var texts = Map<Text, Text>()
  for key in Storage.keys(:unsent) {
    id = key.strip_prefix(prefix) else continue
    if not id.has('.') { texts[id] = Storage.get(:unsent, key) else continue }
  }

  texts
}

pub fn delete(doomed: [Text]) {
  for stored in Storage.keys(:unsent) {
    if doomed.any(key => stored == key or stored.starts_with("{key}.")) {
      _ = Storage.set(:unsent, stored, none)
    }
  }
}
