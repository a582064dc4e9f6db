// Deals a day's timetable and mail. The same number always gives the same day.
import random { Rng }
import ./board { Board }
import ./clock
import ./forecast { Forecast }
import ./journey { Journey }
import ./mail { Contents, Mail }
import ./planner
import ./railway { Heading, Line, Station, Train, are_spaced }

pub const last_day = 365

pub type Day = Int where 1 <= it <= last_day, "Choose a day from 1 to 365."

// Each side gets one bag of each pair. The two are posted together, take as many turns to deliver,
// and have as many ticks to spare.
data Pair { red: Contents, blue: Contents, posted: Int, turns: Int, spare: Int }

const pairs: List<Pair> = [
  Pair { red: :antitoxin, blue: :serum, posted: 0, turns: 4, spare: 3 },
  Pair { red: :banknotes, blue: :wages, posted: 15, turns: 4, spare: 3 },
  Pair { red: :contracts, blue: :love_letters, posted: 0, turns: 5, spare: 6 },
  Pair { red: :dispatches, blue: :newspapers, posted: 6, turns: 6, spare: 6 },
  Pair { red: :exam_papers, blue: :postcards, posted: 19, turns: 4, spare: 2 },
]

// Each parcel is sent along the same stretch of line as one of the other side's better bags.
const nuisances: List<(Contents, Contents)> = [
  (:fruitcake, :serum),
  (:gumboots, :newspapers),
  (:hatbox, :wages),
  (:kippers, :antitoxin),
  (:rhubarb, :dispatches),
  (:teapot, :banknotes),
]

const parcel_notice = 4
const parcel_spare = 8

pub fn deal(day: Day) -> Board {
  claim are_spaced(result.trains)

  var rng = random.new(day), post = List<Mail>()
  trains = timetable(edit rng)
  for pair in pairs {
    varied = Pair { ..pair, spare: pair.spare + rng.below(4) }
    for contents in [pair.red, pair.blue] {
      post.push(address(edit rng, trains, post, contents, varied))
    }
  }

  for (parcel, victim) in nuisances {
    mail = post.first_where(other => other.contents == victim) else panic("the pairs come first")
    post.push(nuisance(edit rng, trains, parcel, mail))
  }

  Board(trains, post.sorted_by(mail => Int(mail.contents)))
}

fn timetable(edit rng: Rng) -> List<Train> {
  claim are_spaced(result)

  var trains = List<Train>()
  for lines_done, line in Line.all {
    for headings_done, heading in Heading.all {
      // The first trains on the branch lines are already out when the day begins.
      var starts = rng.below(3) + if line == :main { 1 } else { -2 }
      while starts + line.length <= clock.noon {
        // The trains are listed in order, so the next one can't clash with any of them.
        invariant every train in trains {
          (Int(train.line), Int(train.heading), Int(train.starts))
            < (lines_done, headings_done, starts)
        }

        room: u8 = if rng.chance(if line == :main { 0.35 } else { 0.15 }) { 2 } else { 1 }
        trains.push(Train { number: trains.size + 1, line, heading, starts: i32(starts), room })
        starts += rng.below(3) + if line == :main { 4 } else { 5 }
      }
    }
  }

  trains
}

// Picks two stations that are as many turns apart as the pair asks, or as near as the trains allow.
fn address(edit rng: Rng, trains: [Train], dealt: [Mail], contents: Contents, pair: Pair) -> Mail {
  require pair.turns > 0

  var ends = Station.all.flat_map(from => Station.all.map(to => (from, to)))
  rng.shuffle(edit ends)
  for (from, to) in ends {
    if dealt.any(other => other.from == from and other.to == to) { continue }
    mail = Mail { contents, from, to, posted: pair.posted, due: clock.noon - pair.spare }
    journey = quickest(trains, mail) else continue
    if journey.chores.size == pair.turns and journey.start_by() > pair.posted {
      return Mail { ..mail, due: journey.arrives + pair.spare }
    }
  }

  address(edit rng, trains, dealt, contents, Pair { ..pair, turns: pair.turns - 1 })
}

// A parcel that can board one of the victim's trains ahead of it, or at worst from the same hook.
fn nuisance(edit rng: Rng, trains: [Train], contents: Contents, victim: Mail) -> Mail {
  journey = quickest(trains, victim) else panic("the victim was dealt with a journey")
  rides = journey.legs.filter_map(leg => leg.train.map(train => (leg, train)))
  (leg, train) = rides.max_by(((ride, by)) => (ride.from.along(by.heading) > 0, ride.begins))
    else panic("a journey of several turns has a ride")

  stations = train.line.stations(train.heading)
  before = stations.filter(station => leg.from.is_beyond(station, train.heading))
  from = rng.choice(before) else leg.from
  to = rng.choice(stations.filter(station => station.is_beyond(leg.from, train.heading)))
    else leg.to
  posted = max(0, train.starts + from.along(train.heading) - parcel_notice)
  due = min(clock.noon, train.starts + to.along(train.heading) + parcel_spare)
  Mail { contents, from, to, posted, due }
}

fn quickest(trains: [Train], mail: Mail) -> Journey? {
  board = Board(trains, [mail])
  planner.journeys(board, Forecast(board), 0).first()
}
