// The parts of the map that never change.
import ./atlas
import ./railway { Heading, Line, Station, across_from }

const trees: List<(Int, Int)> = [
  (28, 150), (46, 158), (196, 140), (214, 150), (232, 138), (420, 150), (562, 128), (580, 138),
  (776, 136), (796, 144), (958, 142), (976, 152), (36, 276), (54, 286), (296, 284), (314, 276),
  (574, 262), (716, 270), (734, 280), (962, 270),
]

const peaks: List<(Int, Int)> = [(30, 48), (228, 44), (266, 54), (478, 50), (508, 38), (968, 46)]

const waves: List<(Int, Int)> = [
  (70, 405), (210, 410), (380, 400), (540, 408), (700, 411), (850, 402),
]

pub view Scenery() {
  <g aria-hidden="true">
    <rect class="vale" width={atlas.width} height={atlas.height}/>
    <path
      class="heath"
      d="M0 0H1000V118C900 140 820 104 720 118S540 104 440 126 220 108 120 126 30 122 0 116Z"
    />
    <path class="sand" d="M0 306C120 290 220 312 340 296S560 290 680 302 900 282 1000 296V420H0Z"/>
    <path
      class="water"
      d="M-5 376C80 364 150 396 260 384S400 368 500 384 680 396 760 380 900 384 1005 362V425H-5Z"
    />
    <path class="water" d="M716 34c10-14 50-18 72-8s6 22-22 24-58-2-50-16Z"/>
    for (x, y) in peaks key x {
      <path
        class="peak"
        d="M{x - 26} {y} l20 -26 l9 11 l5 -5 l18 20 M{x - 6} {y - 26} l-2 12 l5 6"
      />
    }
    for (x, y) in trees key x {
      <path class="trunk" d="M{x} {y} v13"/>
      <circle class="tree" cx={x} cy={y} r="8"/>
    }
    for (x, y) in waves key x {
      <path class="wave" d="M{x} {y} q5 -5 10 0 q5 -5 10 0 q5 -5 10 0"/>
    }
    <path class="landmark" d="M296 404h26l-5 6h-16ZM308 402v-18l12 18ZM305 402v-13l-8 13Z"/>
    <path class="landmark" d="M950 392l4-32h8l4 32ZM953 360v-7l5-5 5 5v7ZM953 371h10M951 382h14"/>
  </g>
}

pub view Ways() {
  <g aria-hidden="true">
    for station in Line.main.stations(:east) {
      if across_from(station) is some(other) {
        <path class="road" d={atlas.road(station, other)}/>
        <path class="ruts" d={atlas.road(station, other)}/>
      }
    }
    for line in Line.all {
      for heading in Heading.all {
        <g class="on-{line.name}" transform="translate(0 {atlas.track_offset(heading)})">
          <path class="sleepers" d={atlas.track(line)}/>
          <path class="rails" d={atlas.track(line)}/>
        </g>
      }
    }
    <text class="line-name on-moor" x="250" y="112">"Moor line"</text>
    <text class="line-name on-main" x="604" y="182">"Main line"</text>
    <text class="line-name on-coast" x="52" y="322">"Coast line"</text>
  </g>
}
