// The three lines, their stations, the cart roads between them, and how a train runs.

// `length` is how many ticks a train takes from one end to the other.
pub table Line | label: Str   | length: u8 {
  moor         | "Moor line"  | 6
  main         | "Main line"  | 4
  coast        | "Coast line" | 6
}

pub table Heading | label: Str {
  east            | "eastbound"
  west            | "westbound"
}

// `post` is how many ticks a station lies from the west end of its line.
pub table Station | label: Str  | line: Line | post: u8 {
  highfell        | "Highfell"  | :moor      | 0
  ravenscar       | "Ravenscar" | :moor      | 2
  tarn            | "Tarn"      | :moor      | 4
  kestrel         | "Kestrel"   | :moor      | 6
  ashby           | "Ashby"     | :main      | 0
  barrow          | "Barrow"    | :main      | 1
  crossley        | "Crossley"  | :main      | 2
  denholm         | "Denholm"   | :main      | 3
  elmstead        | "Elmstead"  | :main      | 4
  saltby          | "Saltby"    | :coast     | 0
  marram          | "Marram"    | :coast     | 2
  gullwick        | "Gullwick"  | :coast     | 4
  lantern         | "Lantern"   | :coast     | 6
}

// The station on a nearby line that a cart can reach from this one, in one tick.
pub table across_from(station: Station) -> Station? {
  :ashby     => :saltby
  :saltby    => :ashby
  :barrow    => :ravenscar
  :ravenscar => :barrow
  :crossley  => :marram
  :marram    => :crossley
  :denholm   => :tarn
  :tarn      => :denholm
  :elmstead  => :lantern
  :lantern   => :elmstead
  else       => none
}

// Every road runs both ways, and joins two different lines.
claim every station: Station {
  if across_from(station) is some(other) {
    across_from(other) == station and other.line != station.line
  }
}

// The last station of a run, whose standing net catches whatever is still aboard.
pub table terminus(line: Line, heading: Heading) -> Station {
  :moor  | :east => :kestrel
  :moor  | :west => :highfell
  :main  | :east => :elmstead
  :main  | :west => :ashby
  :coast | :east => :lantern
  :coast | :west => :saltby
}

// How many ticks into its run a train with this heading passes the station.
pub fn Station.along(self, heading: Heading) -> Int {
  if heading == :east { Int(@post) } else { Int(@line.length) - Int(@post) }
}

pub fn Station.is_beyond(self, other: Station, heading: Heading) -> Bool {
  @line == other.line and @along(heading) > other.along(heading)
}

// The line's stations, in the order that a train passes them.
pub fn Line.stations(self, heading: Heading) -> List<Station> {
  Station.all.filter(station => station.line == self).sorted_by(station => station.along(heading))
}

// `starts` is when it passes its first station, and `room` is how many bags it can hold.
pub data Train { key number: Int, line: Line, heading: Heading, starts: i32, room: u8 }

// When the train passes a station, or none if that's on another line.
pub fn Train.passes(self, station: Station) -> Int? {
  if station.line == @line { Int(@starts) + station.along(@heading) } else { none }
}

// Whether no two trains ever pass one hook in the same tick.
pub spec fn are_spaced(trains: [Train]) -> Bool {
  every one in trains {
    every other in trains {
      one == other
        or one.line != other.line
        or one.heading != other.heading
        or one.starts != other.starts
    }
  }
}

pub fn Train.last_passed(self, now: Int) -> Station? {
  // Each station after this one is still to come.
  claim if result is some(last) {
    every station: Station {
      if station.is_beyond(last, @heading) { @starts + station.along(@heading) > now }
    }
  }

  @line.stations(@heading).last_where(station => @passes(station) is some(time) and time <= now)
}
