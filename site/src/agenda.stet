// Fits a postmaster's journeys into their turns, of which there's only one in each tick.
import ./board { Board }
import ./clock
import ./forecast { Forecast }
import ./journey { Chore, Journey }
import ./moves { Move }
import ./planner

data Entry { bag: Int, chore: Chore }

// `points` is what the booked journeys would earn, as things stand.
pub type Agenda { bags: List<Int> = [], entries: List<Entry> = [], pub readonly points: Int = 0 }

// Books the most promising bags first, each on the journey with the fewest turns that still fits.
pub fn Agenda.new(board: Board, forecast: Forecast, ids: [Int]) -> Agenda {
  var prospects = ids.map(id => Prospect(board, forecast, id))
  prospects.sort_by(prospect => (-prospect.promise(), board.bags[prospect.bag].mail.due))

  var agenda = Agenda {}
  for prospect in prospects { agenda.book(prospect) }
  agenda
}

// A bag's journeys that have room. If there are none, it has those that look full.
data Prospect { bag: Int, points: Int, has_room: Bool, journeys: List<Journey> }

fn Prospect.new(board: Board, forecast: Forecast, id: Int) -> Prospect {
  var journeys = planner.journeys(board, forecast, id)
  has_room = journeys.any(journey => journey.full is none)
  if has_room { journeys.retain(journey => journey.full is none) }
  journeys.sort_by(journey => journey.chores.size)
  Prospect { bag: id, points: board.bags[id].mail.contents.rate.points, has_room, journeys }
}

// A full train may yet be emptied, so it's taken as one chance in three.
fn Prospect.promise(self) -> Int {
  if @has_room { @points * 3 } else { @points }
}

fn Agenda.book(edit self, prospect: Prospect) {
  for journey in prospect.journeys {
    entries = @entries + journey.chores.map(chore => Entry { bag: prospect.bag, chore })
    if schedule(entries) is none { continue }
    @bags.push(prospect.bag)
    @entries = entries
    if prospect.has_room { @points += prospect.points }
    return
  }
}

pub fn Agenda.has(self, id: Int) -> Bool { @bags.has(id) }

pub fn Agenda.move_at(self, time: Int) -> Move {
  turns = schedule(@entries) else panic("only entries that fit are booked")
  turns.get(time) else :wait
}

// The move for each tick of the day. The most pressing chore picks first, and takes the earliest
// turn that's free.
fn schedule(entries: [Entry]) -> List<Move>? {
  var turns = List.filled(clock.noon, Move.wait)
  for entry in entries.sorted_by(other => other.chore.latest) {
    chore = entry.chore
    delay = try turns[chore.earliest..chore.latest + 1].find_where(move => move is :wait)
    turns[chore.earliest + delay] = :work(entry.bag, chore.job)
  }

  turns
}
