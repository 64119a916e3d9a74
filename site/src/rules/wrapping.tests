test "layers come off in the reverse of the order they went on" (papers: List<Paper>) {
  put_on = papers[..min(papers.size, max_layers)]
  var wrapping = Wrapping.bare()
  for paper in put_on {
    wrapping = wrapping.wrapped(paper) else panic("there was room")
  }

  var taken_off = List<Paper>()
  while wrapping.outermost() is some(paper) {
    taken_off.push(paper)
    wrapping = wrapping.unwrapped() else panic("there was a layer")
  }

  expect taken_off == put_on.reversed()
  expect wrapping.is_bare() and wrapping.unwrapped() is none
}

test "a parcel holds five layers and no more" {
  full = Wrapping.of([:red, :red, :blue, :gold, :green]) else panic("five layers fit")
  expect full.wrapped(:red) is none
  expect Wrapping.of(List.filled(6, Paper.red)) is none
}
