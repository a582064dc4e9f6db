// What a postmaster can do with a turn, and where that leaves the bag.
import ./mail { Bag, Place }
import ./railway { Heading, Station, across_from, terminus }

pub type Job = hang(Heading) | net(Station) | cart

// A bag is known by its position in the board's list.
pub type Move = work(bag: Int, job: Job) | wait

pub const all_jobs: List<Job> =
  [Job.hang(:west), Job.hang(:east), Job.cart] + Station.all.map(station => Job.net(station))

// Where the job would leave the bag, or none if it can't be done or would change nothing.
pub fn place_after(bag: Bag, job: Job, now: Int) -> Place? {
  claim (result is not none) == can_do(bag, job, now)
  claim if result is some(place) { is_outcome(bag.place, job, now, place) }

  match job {
    :hang(heading) => hung(bag, heading, now)
    :net(station) => if bag.net() == station { none } else { netted(bag.place, station, now) }
    :cart => Place.cart(try across_from(try bag.in_hand_at(now)), now + 1)
  }
}

pub spec fn can_do(bag: Bag, job: Job, now: Int) -> Bool {
  match (bag.place, job) {
    (:cart(at, ready), :hang(heading)) => ready <= now and at != terminus(at.line, heading)
    (:cart(at, ready), :cart) => ready <= now and across_from(at) is not none
    (:hook(at, facing, _, _), :hang(heading)) =>
      heading != facing and at != terminus(at.line, heading)
    (:hook(at, _, _, _), :cart) => across_from(at) is not none
    (:hook(at, heading, net, _), :net(to)) => to != net and to.is_beyond(at, heading)
    (:train(train, net), :net(to)) => to != net and train.passes(to) is some(time) and now < time
    else => false
  }
}

// Only a cart takes a bag to another station, and a net doesn't cost it its turn on the hook.
pub spec fn is_outcome(before: Place, job: Job, now: Int, after: Place) -> Bool {
  match (before, job) {
    (:cart(at, _) | :hook(at, _, _, _), :hang(heading)) =>
      after == :hook(at, heading, terminus(at.line, heading), now)
    (:cart(at, _) | :hook(at, _, _, _), :cart) =>
      after is :cart(to, ready) and across_from(at) == to and ready == now + 1
    (:hook(at, heading, _, since), :net(to)) => after == :hook(at, heading, to, since)
    (:train(train, _), :net(to)) => after == :train(train, to)
    else => false
  }
}

fn hung(bag: Bag, heading: Heading, now: Int) -> Place? {
  at = try bag.in_hand_at(now)
  end = terminus(at.line, heading)
  if at == end or (bag.place is :hook(_, facing, _, _) and facing == heading) { return none }
  Place.hook(at, heading, end, now)
}

fn netted(place: Place, net: Station, now: Int) -> Place? {
  match place {
    :hook(at, heading, _, since) if net.is_beyond(at, heading) =>
      Place.hook(at, heading, net, since)
    :train(train, _) if train.passes(net) is some(time) and time > now => Place.train(train, net)
    else => none
  }
}
