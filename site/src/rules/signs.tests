import ../levels/levels

test "every crossing on the ten floors is signed for its own ground" {
  for level in levels.all {
    for cell, tile in level.floor().tiles {
      some(:crossing(heading)) = tile.fixture else continue
      expect signed_for(level.floor(), cell, heading) == tile.country
    }
  }
}
