// Fits a postmaster's journeys into their turns, of which there's only one in each tick.
import ./board { Board }
import ./clock
import ./forecast { Forecast }
import ./journey { Chore }
import ./moves { Move }
import ./planner

data Entry { bag: Int, chore: Chore }

// `points` is what the booked journeys would earn.
pub type Agenda { bags: List<Int> = [], entries: List<Entry> = [], pub readonly points: Int = 0 }

// Books the dearest bags first, each on the journey with the fewest turns that still fits.
pub fn Agenda.new(board: Board, forecast: Forecast, ids: [Int]) -> Agenda {
  var agenda = Agenda {}
  for id in dearest_first(board, ids) {
    roomy = planner.journeys(board, forecast, id).filter(journey => journey.full is none)
    for journey in roomy.sorted_by(other => other.chores.size) {
      entries = agenda.entries + journey.chores.map(chore => Entry { bag: id, chore })
      if schedule(entries) is none { continue }
      agenda.bags.push(id)
      agenda.entries = entries
      agenda.points += board.bags[id].mail.contents.rate.points
      break
    }
  }

  agenda
}

pub fn dearest_first(board: Board, ids: [Int]) -> List<Int> {
  ids.sorted_by(id => (-board.bags[id].mail.contents.rate.points, board.bags[id].mail.due))
}

pub fn Agenda.has(self, id: Int) -> Bool { @bags.has(id) }

pub fn Agenda.move_at(self, time: Int) -> Move {
  turns = schedule(@entries) else panic("only entries that fit are booked")
  turns.get(time) else :wait
}

// The move for each tick of the day. The most pressing chore picks first, and takes the earliest
// turn that's free.
fn schedule(entries: [Entry]) -> List<Move>? {
  var turns = List.filled(clock.noon, Move.wait)
  for entry in entries.sorted_by(other => other.chore.latest) {
    chore = entry.chore
    delay = try turns[chore.earliest..chore.latest + 1].find_where(move => move is :wait)
    turns[chore.earliest + delay] = :work(entry.bag, chore.job)
  }

  turns
}
