// Fits a postmaster's journeys into their turns, of which there's only one in each tick.
import ./board { Board }
import ./clock
import ./forecast { Forecast }
import ./journey { Chore, Journey }
import ./moves { Move }
import ./planner

pub data Entry { bag: Int, chore: Chore }

// `points` is what the booked journeys would earn, as things stand.
pub type Agenda { bags: List<Int> = [], entries: List<Entry> = [], pub readonly points: Int = 0 }

// Whether it only has work for these bags, and offers none of it before the rules allow.
pub spec fn Agenda.is_fit_for(self, board: Board, ids: [Int]) -> Bool {
  every entry in @entries {
    ids.has(entry.bag)
      and board.bags.get(entry.bag) is some(bag)
      and entry.chore.is_fit_for(bag, board.now)
  }
}

// Books the most promising bags first, each on the journey with the fewest turns that still fits.
pub fn Agenda.new(board: Board, forecast: Forecast, ids: [Int]) -> Agenda {
  claim result.is_fit_for(board, ids)

  var prospects = ids.map(id => Prospect(board, forecast, id))
  prospects.sort_by(prospect => (-prospect.promise(), board.bags[prospect.bag].mail.due))

  var agenda = Agenda {}
  for prospect in prospects {
    invariant agenda.is_fit_for(board, ids)

    agenda.book(prospect)
  }

  agenda
}

// A bag's journeys that have room. If there are none, it has those that look full.
data Prospect { bag: Int, points: Int, has_room: Bool, journeys: List<Journey> }

fn Prospect.new(board: Board, forecast: Forecast, id: Int) -> Prospect {
  claim result.bag == id and 0 <= id < board.bags.size
  claim every journey in result.journeys { journey.is_fit_for(board.bags[id], board.now) }

  var journeys = planner.journeys(board, forecast, id)
  has_room = journeys.any(journey => journey.full is none)
  if has_room { journeys.retain(journey => journey.full is none) }
  journeys.sort_by(journey => journey.chores.size)
  Prospect { bag: id, points: board.bags[id].mail.contents.rate.points, has_room, journeys }
}

// A full train may yet be emptied, so it's taken as one chance in three.
fn Prospect.promise(self) -> Int {
  if @has_room { @points * 3 } else { @points }
}

fn Agenda.book(edit self, prospect: Prospect) {
  for journey in prospect.journeys {
    entries = @entries + journey.chores.map(chore => Entry { bag: prospect.bag, chore })
    if schedule(entries) is none { continue }
    @bags.push(prospect.bag)
    @entries = entries
    if prospect.has_room { @points += prospect.points }
    return
  }
}

pub fn Agenda.has(self, id: Int) -> Bool { @bags.has(id) }

pub fn Agenda.move_at(self, time: Int) -> Move {
  turns = schedule(@entries) else panic("only entries that fit are booked")
  turns.get(time) else :wait
}

// The move for each tick of the day. The most pressing chore picks first, and takes the earliest
// turn that's free.
pub fn schedule(entries: [Entry]) -> List<Move>? {
  claim if result is some(turns) { keeps_to(turns, entries) }

  var turns = List.filled(clock.noon, Move.wait)
  for entry in entries.sorted_by(other => other.chore.latest) {
    chore = entry.chore
    delay = try turns[chore.earliest..chore.latest + 1].find_where(move => move is :wait)
    turns[chore.earliest + delay] = :work(entry.bag, chore.job)
  }

  turns
}

// Each job is one of the entries, and isn't done too soon.
spec fn keeps_to(turns: [Move], entries: [Entry]) -> Bool {
  every time, move in turns {
    move is :wait or any entry in entries {
      move == :work(entry.bag, entry.chore.job) and entry.chore.earliest <= time
    }
  }
}
