// What the map shows of the selected bag: its route, its destination and the jobs that it allows.
import ./advice
import ./atlas
import ./layout { Layout }
import ./leg { Leg }
import ./measures { marker_height, marker_width }
import ./moves { Job }
import ./session
import ./words

pub view Route(id: Int) {
  live mail = session.game.board.bags[id].mail

  if advice.route_for(id) is some(legs) {
    for index, leg in legs key index { <path class="route" d={course(leg)}/> }
  }
  <circle class="goal" transform="translate({atlas.spot(@mail.to).text()})" cy="-4" r="44"/>
}

fn course(leg: Leg) -> Text {
  if leg.train is none { atlas.road(leg.from, leg.to) } else { atlas.stretch(leg.from, leg.to) }
}

// These are a shortcut for the pointer. The desk has a button for each of the same jobs.
pub view Targets(id: Int, bags: Layout) {
  live board = session.game.board
  live at = @board.bags[id].last_seen_at(@board.now)
  live advised = advice.job_for(id)
  live jobs = session.game.jobs_for(id)
  live places = bags.with_markers(@board, @at, @jobs)

  for job in @jobs key words.order(job, @at) {
    <g
      class="target of-{session.game.mover().name}"
      class.best={@advised == job}
      role="presentation"
      transform="translate({@places.marker(job).text()})"
      data-tip={words.order(job, @at)}
      on.click={session.work(id, job, event)}
    >
      <rect
        x={-marker_width / 2.0}
        y={-marker_height / 2.0}
        width={marker_width}
        height={marker_height}
        rx={marker_height / 2.0}
      />
      <text y="4">{verb(job)}</text>
    </g>
  }
}

table verb(job: Job) -> Str {
  :hang(_) => "hang"
  :net(_)  => "net"
  :cart    => "cart"
}
