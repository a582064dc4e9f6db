// Where things lie on the map.
import math { pi }
import ./measures { sack_width }
import ./railway { Heading, Line, Station, Train }

pub const width = 1000
pub const height = 420

// How far a train goes in a tick beyond either end of its line. That takes it off the map.
const run_off = 280.0

pub data Point { x: F64, y: F64 }

pub fn Point.text(self) -> Text { "{@x.to_fixed(1)} {@y.to_fixed(1)}" }

pub fn Point.moved(self, x: F64, y: F64) -> Point { Point { x: @x + x, y: @y + y } }

table site(station: Station) -> (F64, F64) {
  :highfell  => (125.0, 80.0)
  :ravenscar => (375.0, 94.0)
  :tarn      => (620.0, 80.0)
  :kestrel   => (875.0, 90.0)
  :ashby     => (105.0, 204.0)
  :barrow    => (295.0, 214.0)
  :crossley  => (500.0, 202.0)
  :denholm   => (705.0, 194.0)
  :elmstead  => (890.0, 208.0)
  :saltby    => (180.0, 334.0)
  :marram    => (410.0, 324.0)
  :gullwick  => (620.0, 338.0)
  :lantern   => (825.0, 328.0)
}

pub fn spot(station: Station) -> Point {
  (x, y) = site(station)
  Point { x, y }
}

pub fn facing(heading: Heading) -> F64 {
  if heading == :east { 1.0 } else { -1.0 }
}

fn mix(from: F64, to: F64, share: F64) -> F64 { from + (to - from) * share }

fn eased(share: F64) -> F64 { share * share * (3.0 - 2.0 * share) }

// The point that's `post` ticks from a line's west end. The track is level at each station.
fn on_track(line: Line, post: F64) -> Point {
  stations = line.stations(:east)
  west = stations.last_where(station => F64(station.post) <= post)
    else return spot(stations[0]).moved(post * run_off, 0.0)
  past = post - F64(west.post)
  east = stations.first_where(station => F64(station.post) > post)
    else return spot(west).moved(past * run_off, 0.0)
  (from, to, share) = (spot(west), spot(east), past / F64(east.post - west.post))
  Point { x: mix(from.x, to.x, share), y: mix(from.y, to.y, eased(share)) }
}

pub fn path_through(points: [Point]) -> Text {
  "M " + points.map(point => point.text()).join(" L ")
}

pub fn track(line: Line) -> Text {
  path_through(
    List.filled_by((Int(line.length) + 2) * 10 + 1, step => on_track(line, F64(step) / 10.0 - 1.0))
  )
}

// The way between two stations on a line, down the middle of its tracks.
pub fn stretch(from: Station, to: Station) -> Text {
  path_through(List.filled_by(41, step => {
    on_track(from.line, mix(F64(from.post), F64(to.post), F64(step) / 40.0)).moved(0.0, 2.5)
  }))
}

// Each line has two tracks, and the eastbound one is further from the viewer.
pub fn track_offset(heading: Heading) -> F64 {
  if heading == :east { -1.0 } else { 6.0 }
}

// Where a train's tail is on its rails, and their slope there, in radians.
fn pose(train: Train, time: F64) -> (Point, F64) {
  (run, length) = (time - F64(train.starts), F64(train.line.length))
  post = if train.heading == :east { run } else { length - run }
  here = on_track(train.line, post)
  nose = on_track(train.line, post + facing(train.heading) * length / 16.0)
  (here.moved(0.0, track_offset(train.heading)), ((nose.y - here.y) / (nose.x - here.x)).atan())
}

// The transform that sets a train on its rails, or none while it's off the map.
pub fn train_placement(train: Train, time: F64) -> Text? {
  if not (-1.0 < time - F64(train.starts) < F64(train.line.length) + 1.0) { return none }
  (tail, slope) = pose(train, time)
  "translate({tail.text()}) rotate({(slope * 180.0 / pi).to_fixed(1)})"
}

// Where one of a van's places is, from the train's tail.
pub fn berth(heading: Heading, number: Int) -> Point {
  Point { x: facing(heading) * (15.5 + F64(number) * sack_width), y: -17.0 }
}

// The same place, on the map.
pub fn in_van(train: Train, number: Int, time: F64) -> Point {
  ((tail, slope), at) = (pose(train, time), berth(train.heading, number))
  tail.moved(at.x * slope.cos() - at.y * slope.sin(), at.x * slope.sin() + at.y * slope.cos())
}

// Where a station's carts stand.
pub fn yard(station: Station) -> Point { spot(station).moved(56.0, 24.0) }

pub fn on_road(from: Station, to: Station, share: F64) -> Point {
  (start, end) = (spot(from), spot(to))
  Point { x: mix(start.x, end.x, eased(eased(share))), y: mix(start.y, end.y, share) }
}

pub fn road(from: Station, to: Station) -> Text {
  path_through(List.filled_by(21, step => on_road(from, to, F64(step) / 20.0)))
}
