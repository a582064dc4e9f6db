import ./careless
import ./days { Day }
import ./mail { Mail }
import ./railway { Heading }

// How far the bag is from the nearest of the places where it belongs.
fn displacement(layout: Layout, board: Board, id: Int) -> Int {
  patch = layout.patches[id]
  wishes_of(board, id)
      .map(wish => max((patch.left - wish.left).abs(), (patch.top - wish.top).abs()))
      .min()
    else panic("it's on the map")
}

test "in a random game, every posted bag is on the map, within a bag's length of its place" (
  day: Day,
  seed: u32,
) {
  set_time_limit(120s)
  for board in careless.finished(day, seed).past {
    layout = Layout(board)
    for id, bag in board.bags {
      expect layout.patches.has(id) == (bag.mail.posted <= board.now)
      if bag.mail.posted <= board.now { expect displacement(layout, board, id) <= 25 }
    }
  }
}

test "there's room for all sixteen bags in any one yard, and for any number of them on its hook" {
  set_time_limit(120s)
  (station, heading) = (each(Station.all), each(Heading.all))
  var board = Board([], days.deal(1).bags.map(bag => Mail { ..bag.mail, from: station, posted: 0 }))
  for id, bag in copy board.bags {
    expect Layout(board).patches.size == 16
    _ = board.apply(bag.owner(), :work(id, :hang(heading)))
  }

  expect Layout(board).patches.size == 16
}
