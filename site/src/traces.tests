import ./careless
import ./days { Day }

type Mark = shelved | left_hanging | carried_past

// What the diagram has to show of a bag, worked out from the timetable and the bag's places alone.
fn marks_due(game: Game, id: Int) -> List<(Mark, Call)> {
  var marks = List<(Mark, Call)>()
  for time in 1..=game.board.now {
    var board = copy game.past[time - 1]
    board.advance()
    bag = board.bags[id]
    match bag.place {
      :shelf(at, since) if since == time => marks.push((:shelved, Call { at, time }))
      :hook(at, heading, _, _)
        if board.trains.any(train => train.heading == heading and train.passes(at) == time) =>
          marks.push((:left_hanging, Call { at, time }))
      :train(train, _) if train.passes(bag.mail.to) == time =>
        marks.push((:carried_past, Call { at: bag.mail.to, time }))
      else => {}
    }
  }

  marks
}

fn marks_logged(game: Game, id: Int) -> List<(Mark, Call)> {
  game.story_of(id).filter_map(event => {
    mark: Mark = match event.what {
      :shelved => :shelved
      :left_hanging(_, _) => :left_hanging
      :carried_past(_) => :carried_past
      else => return none
    }

    some((mark, Call { at: event.at, time: event.time }))
  })
}

test "in any game, every delivery and missed connection is logged, and lies on its bag's trace" (
  day: Day,
  seed: u32,
) {
  set_time_limit(120s)
  game = careless.finished(day, seed)
  for id, bag in game.board.bags {
    (marks, calls) = (marks_due(game, id), travelled(game, id))
    expect marks_logged(game, id) == marks
    expect marks.all(((_, call)) => calls.has(call))
    expect calls == calls.sorted_by(call => call.time)

    abandonings = game.story_of(id).filter(event => event.what is :abandoned)
    expect abandonings.size == if bag.is_delivered() { 0 } else { 1 }
    expect abandonings.all(event => calls.has(Call { at: event.at, time: event.time }))
  }
}

fn at_tarn(times: [Int]) -> List<Call> { times.map(time => Call { at: :tarn, time }) }

test "a bag stands at its trace's end, or at the next point where it hides nothing" {
  (ends, crosses, drawn) = each(
    (at_tarn([5, 5, 5]), at_tarn([]), at_tarn([5, 6, 7])),
    (at_tarn([5, 6]), at_tarn([5]), at_tarn([7, 6])),
    (at_tarn([0, 0, 0]), at_tarn([1]), at_tarn([0, 2, 3])),
    (at_tarn([36, 36]), at_tarn([36]), at_tarn([35, 34])),
  )
  expect spots(ends.map(end => some(end)), crosses) == drawn.map(spot => some(spot))
}

test "whenever a day is closed, each bag that isn't delivered is lost once, on its trace" (
  day: Day,
  seed: u32,
) {
  set_time_limit(120s)
  for position in careless.positions(day, seed).filter(seen => seen.mover() == :red) {
    var game = copy position
    game.close()
    for id, bag in game.board.bags {
      calls = travelled(game, id)
      expect calls == calls.sorted_by(call => call.time)
      losses = game.story_of(id).filter(event => event.what is :abandoned | :given_up)
      expect losses.size == if bag.is_delivered() { 0 } else { 1 }
      expect game.is_lost(id) == not bag.is_delivered()
      expect losses.all(event => calls.has(Call { at: event.at, time: event.time }))
      expect losses.any(event => event.what is :given_up) == position.is_open(id)
    }
  }
}
