// Chooses a journey for as many points' worth of bags as will share the turns and the trains.
import ./agenda { Entry, schedule }
import ./board { Board }
import ./forecast { Forecast }
import ./journey { Journey }
import ./picks { Pick, are_kept }
import ./rehearsal { Rehearsal }

// The search stops after trying this many journeys. It counts those and not seconds, so that the
// same position always gets the same plan.
const most_tries = 400

// A bag to deliver, and the journeys that it might take, best first.
pub data Request { bag: Int, points: Int, journeys: List<Journey> }

// Looks for a day that totals more than this one, starting again from just the picks' jobs.
pub fn rebook(take known: Rehearsal, requests: [Request], picks: Map<Int, Pick>) -> Rehearsal {
  claim result.starts_like(known) and (result == known or result.total() > known.total())
  claim if are_kept(picks, known) { are_kept(picks, result) }

  (day, entries) = book_picks(known, picks) else return known
  picked = picks.keys()
  rest = requests.filter(request => not picked.has(request.bag))
  var search = Search { picks, best: known }
  search.book(day, entries, picked, rest.sorted_by(request => -request.points))
  search.best
}

// The same day with no jobs but the picks', and those jobs. It's none if the picks clash.
pub fn book_picks(known: Rehearsal, picks: Map<Int, Pick>) -> (Rehearsal, List<Entry>)? {
  claim if result is some((day, _)) { day.starts_like(known) and are_kept(picks, day) }

  var entries = List<Entry>()
  for id, pick in picks {
    entries.append(entries_for(id, try journey_to_book(pick, known.start(), id)))
  }

  day = try scheduled(known, entries)
  if are_kept(picks, day) { (day, entries) } else { none }
}

// A picked bag is booked for the time on its waybill, or not at all.
pub fn journey_to_book(pick: Pick, board: Board, id: Int) -> Journey? {
  journey = try pick.remains(board, Forecast(board), id)
  if journey.arrives <= board.bags[id].mail.due { journey.without_delay() } else { none }
}

fn entries_for(bag: Int, journey: Journey) -> List<Entry> {
  journey.chores.map(chore => Entry { bag, chore })
}

// The same day with just these jobs, or none if they don't fit into its turns.
fn scheduled(day: Rehearsal, entries: [Entry]) -> Rehearsal? {
  turns = try schedule(entries)
  day.revised(turns[day.start().now..])
}

// A depth-first search, which skips any branch that couldn't beat `best`.
type Search { picks: Map<Int, Pick>, best: Rehearsal, tries: Int = 0 }

// `day` does the entries, keeps the picks, and delivers the bags that are `booked`.
fn Search.book(edit self, day: Rehearsal, entries: [Entry], booked: [Int], rest: [Request]) {
  proved require day.starts_like(@best) and are_kept(@picks, day)
  claim @picks == old @picks and @best.starts_like(old @best)
  claim @best == old @best or (@best.total() > old @best.total() and are_kept(@picks, @best))

  if day.total() > @best.total() { @best = copy day }
  request = rest.first() else return
  start = day.start()
  most = start.score(day.side)
    + booked.sum(id => start.bags[id].mail.contents.rate.points)
    + rest.sum(other => other.points)

  wanted = booked + [request.bag]
  for journey in request.journeys {
    if most <= @best.total() or @tries == most_tries { return }
    @tries += 1
    more = entries + entries_for(request.bag, journey)
    trial = scheduled(day, more) else continue
    if wanted.all(id => trial.arrival(id) is not none) and are_kept(@picks, trial) {
      @book(trial, more, wanted, rest[1..])
    }
  }

  @book(day, entries, booked, rest[1..])
}
