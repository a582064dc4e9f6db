// Chooses a journey for as many points' worth of bags as will share the turns and the trains.
import ./agenda { Entry, schedule }
import ./journey { Journey }
import ./rehearsal { Rehearsal }

// The search stops after trying this many journeys. It counts those and not seconds, so that the
// same position always gets the same plan.
const most_tries = 400

// A bag to deliver, and the journeys that it might take, best first.
pub data Request { bag: Int, points: Int, journeys: List<Journey> }

// Looks for a day that totals more than this one, starting again from no jobs at all.
pub fn rebook(known: Rehearsal, requests: [Request]) -> Rehearsal {
  var search = Search { best: known }
  search.book(known.revised([]), [], [], requests.sorted_by(request => -request.points))
  search.best
}

// A depth-first search, which gives up on any branch that couldn't beat `best`.
type Search { best: Rehearsal, tries: Int = 0 }

// `day` does the entries, and delivers the bags that are `booked`.
fn Search.book(edit self, day: Rehearsal, entries: [Entry], booked: [Int], rest: [Request]) {
  if day.total() > @best.total() { @best = copy day }
  request = rest.first() else return
  start = day.start()
  most = start.score(day.side)
    + booked.sum(id => start.bags[id].mail.contents.rate.points)
    + rest.sum(other => other.points)

  wanted = booked + [request.bag]
  for journey in request.journeys {
    if most <= @best.total() or @tries == most_tries { return }
    @tries += 1
    more = entries + journey.chores.map(chore => Entry { bag: request.bag, chore })
    turns = schedule(more) else continue
    trial = day.revised(turns[start.now..])
    if wanted.all(id => trial.arrival(id) is not none) { @book(trial, more, wanted, rest[1..]) }
  }

  @book(day, entries, booked, rest[1..])
}
