import ./careless
import ./days { Day }
import ./mail { Mail }
import ./railway { Heading }

// How far the patch is from the nearest of the points where its middle belongs.
fn displacement(patch: Patch, wanted: [Point]) -> F64 {
  middle = patch.middle()
  var least = F64(atlas.width)
  for point in wanted {
    least = min(least, (middle.x - point.x).hypot(middle.y - point.y))
  }

  least
}

test "in a random game, every posted bag is on the map, and each bag and marker is near its place" (
  day: Day,
  seed: u32,
) {
  set_time_limit(120s)
  for board in careless.finished(day, seed).past {
    layout = Layout(board)
    for id, bag in board.bags {
      expect layout.patches.has(:bag(id)) == (bag.mail.posted <= board.now)
      patch = layout.patches.get(:bag(id)) else continue
      expect displacement(patch, wishes_of(board, id).map(wish => wish.middle())) <= marker_width

      at = bag.last_seen_at(board.now)
      marked = layout.with_markers(board, at, board.jobs_for(id))
      for job in board.jobs_for(id) {
        expect displacement(marked.patches[:marker(job)], marker_spots(board, at, job))
          <= marker_width
      }
    }
  }
}

test "there's room for the markers and all sixteen bags, in any one yard or on its hook" {
  set_time_limit(120s)
  (station, heading) = (each(Station.all), each(Heading.all))
  var board = Board([], days.deal(1).bags.map(bag => Mail { ..bag.mail, from: station, posted: 0 }))
  for id, bag in copy board.bags {
    jobs = board.jobs_for(15)
    expect Layout(board).with_markers(board, station, jobs).patches.size == 16 + jobs.size
    _ = board.apply(bag.owner(), :work(id, :hang(heading)))
  }

  expect Layout(board).patches.size == 16
}
