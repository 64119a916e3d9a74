import ../levels/levels

test "each floor's own layout comes back whole from its saved text" {
  level = levels.all[each(0..10)]
  text = json.encode(SavedLayout.of(level.model))
  expect json.decode<SavedLayout>(text).restore(level.floor()) == level.model
}
