part of hope

// Complete last calls allow every journey that delivers, by induction on its legs.
proof fn allows_every_journey(
  calls: LastCalls,
  trains: [Train],
  mail: Mail,
  at: Station,
  time: Int,
  legs: [Leg],
) {
  about calls.is_complete(trains, mail), delivers(trains, mail, at, time, legs)
  claim if calls.is_complete(trains, mail) and delivers(trains, mail, at, time, legs) {
    calls.allows(at, time)
  }

  if legs.first() is some(leg) {
    allows_every_journey(calls, trains, mail, leg.to, leg.arrives, legs[1..])
  }
}

// A leg that's in time for some way to the destination begins another.
proof fn leads_on(trains: [Train], mail: Mail, leg: Leg, last: Int) {
  require is_in_timetable(trains, leg) and leg.arrives <= last
  require has_way(trains, mail, leg.to, last)
  claim has_way(trains, mail, leg.from, leg.begins)

  prove every rest: Way {
    if delivers(trains, mail, leg.to, last, rest.legs) {
      has_way(trains, mail, leg.from, leg.begins)
    }
  } by {
    is_a_way(trains, mail, leg.from, leg.begins, Way { legs: [leg] + rest.legs })
  }
}

proof fn is_a_way(trains: [Train], mail: Mail, at: Station, time: Int, way: Way) {
  require delivers(trains, mail, at, time, way.legs)
  claim has_way(trains, mail, at, time)
}
