part of hope

// Complete last calls allow every journey that delivers, by induction on its legs.
proof fn allows_every_journey(
  calls: LastCalls,
  trains: [Train],
  mail: Mail,
  at: Station,
  time: Int,
  legs: [Leg],
) {
  about calls.is_complete(trains, mail), delivers(trains, mail, at, time, legs)
  claim if calls.is_complete(trains, mail) and delivers(trains, mail, at, time, legs) {
    calls.allows(at, time)
  }

  if legs.first() is some(leg) {
    allows_every_journey(calls, trains, mail, leg.to, leg.arrives, legs[1..])
  }
}
