import ../levels/levels

test "each floor's own layout sets a best of par there, and an empty floor sets none" {
  var bests = Bests()
  for level in levels.all {
    bests.record(level.puzzle(), Layout(level.floor()))
    expect bests.on(level.puzzle()) is none
    bests.record(level.puzzle(), level.model)
  }

  expect levels.all.all(level => bests.on(level.puzzle()) == level.par)
}
