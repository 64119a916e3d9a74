// All the saves of one kind, for the front page to list and delete.
import page { Storage }
import storage
import widgets/dialog

// A floor's id is what follows the prefix in its key.
pub helper shelf(prefix: Str) {
  pub var texts = saved_under(prefix)
  live other_tabs = storage.watch(prefix, on.outside_change: @texts = saved_under(prefix))

  pub action ask_to_delete(title: Text, detail: Text, keys: List<Text>) {
    skip if running

    if await dialog.confirm(
      "Delete “{title}”?",
      detail: detail,
      accept: "Delete",
      is_destructive: true,
    ) {
      delete(keys)
      @texts = saved_under(prefix)
    }
  }
}

// A slot may keep spare copies, under its own key with a dot and a word after it.
fn saved_under(prefix: Str) -> Map<Text, Text> {
  var texts = Map<Text, Text>()
  for key in Storage.keys(:unsent) {
    id = key.strip_prefix(prefix) else continue
    if not id.has('.') { texts[id] = Storage.get(:unsent, key) else continue }
  }

  texts
}

pub fn delete(keys: [Text]) {
  for stored in Storage.keys(:unsent) {
    if keys.any(key => stored == key or stored.starts_with("{key}.")) {
      _ = Storage.set(:unsent, stored, none)
    }
  }
}
