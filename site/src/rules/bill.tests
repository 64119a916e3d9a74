import ./batch { dispatch, from_chute, merging_layout }
import ./notation { read_floor, read_layout, read_parcels }

test "the bill adds up machines, paper and returns" {
  layout = merging_layout()
  batch = dispatch(layout, [from_chute(2), from_chute(2, address: :b), from_chute(1)])
  bill = Bill.so_far(layout, batch, batch.end())
  expect (bill.for_machines(), bill.for_paper(), bill.for_returns()) == (13, 6, 25)
  expect bill.total() == 44
  expect score(layout, batch) is none
  expect score(layout, dispatch(layout, [from_chute(2), from_chute(1)])) == 17
}

test "a sheet is charged when it goes on" {
  layout = merging_layout()
  batch = dispatch(layout, [from_chute(2), from_chute(2)])
  expect [1, 2, 3, 4].map(tick => Bill.so_far(layout, batch, tick).sheets) == [0, 1, 1, 2]
}

test "paper is charged on every lap, but not when it's the sender's or there's no room for it" {
  floor = read_floor(".1 . . \n ~ . .")
  layout = read_layout(floor, "1 +r> v \n ~ ^ <")
  batch = dispatch(layout, read_parcels(floor, "1A/gg 1A/ggggg"))
  expect Bill.so_far(layout, batch, batch.end())
    == Bill { belts: 3, wrappers: 1, unwrappers: 0, switches: 0, sheets: 3, returns: 2 }
}

test "stars go by par" {
  expect [49, 50, 51, 60, 61].map(total => stars(total, 50)) == [3, 3, 2, 2, 1]
  expect [26, 27].map(total => stars(total, 22)) == [2, 1]
  expect stars(none, 50) == 0
}
