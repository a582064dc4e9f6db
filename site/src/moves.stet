// What a postmaster can do with a turn, and where that leaves the bag.
import ./mail { Bag, Place }
import ./railway { Heading, Station, across_from, terminus }

pub type Job = hang(Heading) | net(Station) | cart

// A bag is known by its position in the board's list.
pub type Move = work(bag: Int, job: Job) | wait

pub const all_jobs: List<Job> =
  [Job.hang(:west), Job.hang(:east), Job.cart] + Station.all.map(station => Job.net(station))

// Where the job would leave the bag, or none if it can't be done or would change nothing.
pub fn place_after(bag: Bag, job: Job, now: Int) -> Place? {
  match job {
    :hang(heading) => hung(bag, heading, now)
    :net(station) => if bag.net() == station { none } else { netted(bag.place, station, now) }
    :cart => Place.cart(try across_from(try bag.in_hand_at(now)), now + 1)
  }
}

fn hung(bag: Bag, heading: Heading, now: Int) -> Place? {
  at = try bag.in_hand_at(now)
  end = terminus(at.line, heading)
  if at == end or (bag.place is :hook(_, facing, _, _) and facing == heading) { return none }
  Place.hook(at, heading, end, now)
}

fn netted(place: Place, net: Station, now: Int) -> Place? {
  match place {
    :hook(at, heading, _, since) if net.is_beyond(at, heading) =>
      Place.hook(at, heading, net, since)
    :train(train, _) if train.passes(net) is some(time) and time > now => Place.train(train, net)
    else => none
  }
}
