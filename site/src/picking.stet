// A pick on the page, from its press to its end.
//
// `press` makes it, and `status` says what it does on each turn. It's gone for good once it's
// dropped or replaced, or a newer pick clashes with it. If it lapses, it stays in the save, so that
// Take back can restore it.
import ./journey { Journey }
import ./picks { Pick }
import ./planner
import ./save { Saved }
import ./session

// The picks that a plan is asked to keep. A computer rival makes none, though an old save may have
// some for its bags.
pub live in_force = session.saved.value.picks.filter(
  (id, _) => not session.saved.value.lapsed.has(id) and not @rivals_bags.has(id)
)

live rivals_bags: List<Int> = if session.opponent == :friend {
  []
} else {
  session.game.board.bags_of(:blue)
}

pub fn press(id: Int, journey: Journey) {
  // One side never picks for the other.
  if not session.game.is_movers(id) { return session.selection.preview(id, journey) }

  // A pick that binds may look full until the plan clears its train. Picking it again would end
  // that, since one that's picked when full never binds.
  if journey.full is not none and status(id) == :binds(journey) { return }

  var record = without([id])
  record.picks[id] = Pick(journey)
  session.saved.set(record)

  // The plan has now been made again, and any pick that it can't keep clashes with the new one.
  clashing = newly_lapsed()
  if not clashing.is_empty() { session.saved.set(without(clashing)) }
}

pub type Status =
  // Its owner's plan keeps to it, and `rest` is what's left of it.
  | binds(rest: Journey)
  // No plan keeps to it, so it only steers its bag's advice.
  | steers(Pick)
  // The mover's plan has found that it no longer works.
  | lapsed

pub fn status(id: Int) -> Status? {
  pick = try @in_force.get(id)
  if pick.was_full { return :steers(pick) }

  // The other side's pick can't lapse until their turn, since the mover may yet clear its way.
  is_bound = if session.game.is_movers(id) {
    session.plan.is_bound(id)
  } else {
    session.next_plan.is_bound(id)
  }

  if session.plan.standings.has(id) and not is_bound { return :lapsed }

  if is_bound
      and pick.remains(session.game.board, session.outlook, id) is some(journey)
      and planner.from_next_turn(session.game, id, journey) is some(rest) {
    Status.binds(rest)
  } else {
    Status.steers(pick)
  }
}

pub fn drop(id: Int) { session.saved.set(without([id])) }

fn without(ids: [Int]) -> Saved {
  var record = with_lapses()
  record.picks.retain((id, _) => not ids.has(id))
  record.lapsed.retain((id, _) => not ids.has(id))
  record
}

// The save, with this turn's lapses written in. A move or a change of picks starts from this, so
// that a pick stays ended even if its train is later emptied.
pub fn with_lapses() -> Saved {
  var record = copy session.saved.value
  for id in newly_lapsed() { record.lapsed[id] = session.game.moves.size }
  record
}

fn newly_lapsed() -> List<Int> {
  @in_force.keys().filter(id => session.plan.standings.has(id) and status(id) == :lapsed)
}

// The save, with every pick restored that lapsed after this many moves.
pub fn without_lapses_after(moves: Int) -> Saved {
  Saved {
    ..session.saved.value,
    lapsed: session.saved.value.lapsed.filter((_, since) => since <= moves),
  }
}
