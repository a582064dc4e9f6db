test "a train passes its own line's stations in order, and no others" {
  train = Train { number: 1, line: :moor, heading: :west, starts: 3, room: 1 }
  expect Line.moor.stations(:west) == [:kestrel, :tarn, :ravenscar, :highfell]
  expect Line.moor.stations(:west).filter_map(station => train.passes(station)) == [3, 5, 7, 9]
  expect train.passes(:barrow) is none
}

test "every run ends at its terminus" (line: Line, heading: Heading) {
  expect line.stations(heading).last() == terminus(line, heading)
  expect terminus(line, heading).along(heading) == line.length
}
