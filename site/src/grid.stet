// The timetable as a graph, with time running across and the stations down the side.
import ./atlas { Point }
import ./clock
import ./railway { Line, Station, Train }
import ./traces { Call }

pub const width = 1000

const left = 84.0
const top = 34.0
const tick_width = 24.6

// `row` is the distance between two stations on a line.
pub data Scale { row: F64 }

pub fn x_of(time: F64) -> F64 { left + time * tick_width }

pub fn Scale.y_of(self, station: Station) -> F64 {
  top + @row * (F64(Int(station)) + F64(Int(station.line)) * 0.4)
}

pub fn Scale.height(self) -> F64 { @y_of(:lantern) + 16.0 }

pub fn Scale.point(self, at: Station, time: Int) -> Point {
  Point { x: x_of(F64(time)), y: @y_of(at) }
}

pub fn Scale.path(self, calls: [Call]) -> Text {
  atlas.path_through(calls.map(call => @point(call.at, call.time)))
}

pub view Grid(scale: Scale, trains: [Train]) {
  for line in Line.all {
    stations = line.stations(:east)
    <rect
      class="band on-{line.name}"
      x={left}
      y={scale.y_of(stations[0]) - 6.0}
      width={F64(clock.noon) * tick_width}
      height={F64(stations.size - 1) * scale.row + 12.0}
    />
  }
  for time in 0..=clock.noon {
    is_hour = time % clock.ticks_an_hour == 0
    <path class="ruling" class.hour={is_hour} d="M{x_of(F64(time))} 22V{scale.height() - 10.0}"/>
    if time % 3 == 0 {
      <text class="time" class.hour={is_hour} x={x_of(F64(time))} y="15">{clock.label(time)}</text>
    }
  }
  <clipPath id="after-six"><rect x={left} width={width} height={scale.height()}/></clipPath>
  <g clip-path="url(#after-six)">
    for train in trains {
      <path
        class="run on-{train.line.name}"
        class.roomy={train.room > 1}
        d={scale.path(run_of(train))}
      />
      if train.room > 1 { <path class="gap" d={scale.path(run_of(train))}/> }
    }
  </g>
  for station in Station.all {
    <path class="ruling" d="M{left} {scale.y_of(station)}H{x_of(F64(clock.noon))}"/>
    <text class="station on-{station.line.name}" x={left - 14.0} y={scale.y_of(station)} dy="4">
      {station.label}
    </text>
  }
}

fn run_of(train: Train) -> List<Call> {
  train.line.stations(train.heading)
    .filter_map(at => train.passes(at).map(time => Call { at, time }))
}
