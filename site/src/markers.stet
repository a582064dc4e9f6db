// What the map shows of the selected bag: its route, its destination and the jobs that it allows.
import ./atlas { Point }
import ./hope { Leg }
import ./moves { Job }
import ./plans
import ./railway { Station, across_from }
import ./sack { sack_width }
import ./session
import ./words

pub view Route(id: Int) {
  live mail = session.game.board.bags[id].mail

  if plans.route_for(id) is some(legs) {
    for index, leg in legs key index { <path class="route" d={course(leg)}/> }
  }
  <circle class="goal" transform="translate({atlas.spot(@mail.to).text()})" cy="-4" r="44"/>
}

fn course(leg: Leg) -> Text {
  if leg.train is none { atlas.road(leg.from, leg.to) } else { atlas.stretch(leg.from, leg.to) }
}

// These are a shortcut for the pointer. The desk has a button for each of the same jobs.
pub view Targets(id: Int) {
  live board = session.game.board
  live at = @board.bags[id].last_seen_at(@board.now)
  live advice = plans.job_for(id)

  for job in session.game.jobs_for(id) key words.order(job, @at) {
    <g
      class="target of-{session.game.mover().name}"
      class.best={@advice == job}
      role="presentation"
      transform="translate({position(job, @at).text()})"
      data-tip={words.order(job, @at)}
      on.click={session.work(id, job, event)}
    >
      <rect x="-19" y="-11" width="38" height="22" rx="11"/>
      <text y="4">{verb(job)}</text>
    </g>
  }
}

table verb(job: Job) -> Str {
  :hang(_) => "hang"
  :net(_)  => "net"
  :cart    => "cart"
}

fn position(job: Job, at: Station) -> Point {
  match job {
    :hang(heading) => {
      // This is where the bag would go, behind those that are already hanging.
      ahead = session.game.board.hanging(at, heading).size
      atlas.spot(at).moved(atlas.facing(heading) * (54.0 + F64(ahead) * sack_width), -42.0)
    }
    // This is beside the nameboard, below the tracks, so it's clear of any train that's passing.
    :net(station) => atlas.spot(station).moved(-56.0, 21.0)
    :cart => {
      // This is near the road's northern end, which is clear of the hooks.
      other = across_from(at) else panic("a cart needs a road")
      atlas.on_road(at, other, if atlas.spot(at).y < atlas.spot(other).y { 0.4 } else { 0.6 })
    }
  }
}
