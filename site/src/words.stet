// How the page puts things.
import ./board { Board }
import ./clock
import ./day_plan { Standing }
import ./events { Event }
import ./leg { Leg }
import ./mail { Bag, Mail }
import ./moves { Job }
import ./railway { Station, across_from }
import ./rows { Note, Timing }

pub fn errand(mail: Mail) -> Text { "to {mail.to.label} by {clock.label(mail.due)}" }

pub fn points(count: Int) -> Text { count.with_noun("point", "points") }

pub fn turns(count: Int) -> Text { count.with_noun("turn", "turns") }

pub fn bag_names(board: Board, ids: [Int]) -> Text {
  ids.map(id => board.bags[id].mail.contents.label).join(" and ")
}

// `at` is the station where the job is done.
pub fn order(job: Job, at: Station) -> Text {
  match job {
    :hang(heading) => "Hang {heading.label}"
    :net(station) => "Net at {station.label}"
    :cart => "Cart to {(across_from(at) else panic("a cart needs a road")).label}"
  }
}

// The whole job, with its bag's name. The board is as it stands just before the job is done.
pub fn full_order(board: Board, id: Int, job: Job) -> Text {
  (name, at) = (board.bags[id].mail.contents.label, board.bags[id].last_seen_at(board.now))
  match job {
    :hang(heading) => "Hang {name} {heading.label} at {at.label}"
    :net(station) => "Net {name} at {station.label}"
    :cart => "Cart {name} to {(across_from(at) else panic("a cart needs a road")).label}"
  }
}

pub fn whereabouts(bag: Bag, now: Int) -> Text {
  match bag.place {
    :cart(at, ready) if ready > now => "Gets to {at.label} at {clock.label(ready)}"
    :cart(at, _) => "On a cart at {at.label}"
    :hook(at, heading, _, _) => "Hung {heading.label} at {at.label}"
    :train(_, net) => "On a train as far as {net.label}"
    :shelf(_, since) if bag.is_delivered() => "Delivered at {clock.label(since)}"
    :shelf(_, since) => "Came too late, at {clock.label(since)}"
  }
}

pub fn timing(when: Timing) -> Text {
  match when {
    :from(turn) => "from {clock.label(turn)}"
    :by(turn) => "by {clock.label(turn)}"
    :by_and_in(turn, arrives) => "by {clock.label(turn)}, in by {clock.label(arrives)}"
    :this_turn => "this turn"
    :last_chance => "last chance"
    :due_in(time) => "due in at {clock.label(time)}"
  }
}

pub fn note(board: Board, warning: Note) -> Text {
  match warning {
    :full_train(time, at) => "As things stand, the {clock.label(time)} at {at.label} is full"
    :early_train(time, at) =>
      "As things stand, the {clock.label(time)} at {at.label} takes it first"
    :crowds_out(misses) => crowding(board, misses)
  }
}

pub fn standing(bag: Standing) -> Text {
  match bag {
    :booked(time) => "Booked for {clock.label(time)}"
    :no_room => "Left out: no room"
    :does_not_fit => "Left out: doesn't fit"
  }
}

pub fn ride(leg: Leg) -> Text {
  way = if leg.train is some(train) { train.heading.label } else { "by cart" }
  "{leg.from.label} to {leg.to.label}, {way}"
}

pub fn crowding(board: Board, misses: [Event]) -> Text {
  "Crowds out {bag_names(board, Set.of(misses.map(event => event.bag)).keys())}"
}

// This follows the bag's name, or the time.
pub fn report(board: Board, event: Event) -> Text {
  (bag, at) = (board.bags[event.bag], event.at.label)
  match event.what {
    :hung(heading) => "hung {heading.label} at {at}"
    :net_set => "to be netted at {at}"
    :carted(to) => "carted from {at} to {to.label}"
    :snatched(_) => "snatched at {at}"
    :left_hanging(_, aboard) => "left hanging at {at} by a train full of {bag_names(board, aboard)}"
    :carried_past(_) => "carried past {at} for want of a net"
    :netted => "netted at {at}"
    :shelved if bag.is_delivered() => "delivered to {at} for {points(bag.points())}"
    :shelved => "shelved at {at}, too late"
    :abandoned =>
      "abandoned at {at}: no remaining train could arrive by {clock.label(bag.mail.due)}"
    :given_up => "given up at {at}, when the day closed"
  }
}
