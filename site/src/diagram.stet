// Traces the bags over the timetable's graph. During play it also shows the selected bag's route.
import ./advice
import ./clock
import ./events { Event }
import ./grid { Grid, Scale }
import ./mail { Side }
import ./sack { Sack }
import ./session
import ./traces { Call }
import ./words

live courses = session.game.board.ids().map(id => traces.travelled(session.game, id))

live misses = session.game.log
  .filter(event => event.is_missed_connection())
  .map(event => Call { at: event.at, time: event.time })

live spots = traces.spots(@courses.map(calls => calls.last()), @misses)

pub view Diagram(scale: Scale, ids: [Int]) {
  var hovered: Int? = none

  // The selected bag is drawn last, so that it's on top.
  live layers = ids.sorted_by(id => session.selection.bag == id)

  <svg
    class="diagram"
    viewBox="0 0 {grid.width} {scale.height()}"
    role="img"
    aria-label="The trains and bags, by station and time"
  >
    <Grid scale={scale} trains={session.game.board.trains}/>
    if session.playback.shown_time < F64(session.game.board.now) or not session.game.is_over() {
      <path class="now" d="M{grid.x_of(session.playback.shown_time)} 20V{scale.height() - 6.0}"/>
    }
    for id in @layers {
      <Trace scale={scale} id={id} is_hovered={@hovered == id}/>
    }

    // These come after all the traces, so that no line covers a bag or a cross, or takes its click.
    for id in @layers {
      <Marks scale={scale} id={id} on.hover={@hovered = value}/>
    }
  </svg>
}

// The two sides are drawn a little apart, so that both show where they share a train or a hook.
fn nudge(side: Side) -> F64 {
  if side == :red { -1.5 } else { 1.5 }
}

view Trace(scale: Scale, id: Int, is_hovered: Bool) {
  live bag = session.game.board.bags[id]
  live contents = @bag.mail.contents
  live calls = @courses[id]
  live is_selected = session.selection.bag == id

  <g
    class="trace of-{@contents.owner.name}"
    class.chosen={@is_selected}
    class.hovered={is_hovered}
    class.finished={not session.game.is_open(id)}
    class.faded={session.selection.bag is not none and not @is_selected}
    role="presentation"
    transform="translate(0 {nudge(@contents.owner)})"
    data-bag={@contents.name}
    on.click={session.selection.select(id)}
  >
    if @is_selected { <WayAhead scale={scale} id={id}/> }
    if @calls.last() is some(end) {
      <path class="travelled" d={scale.path(@calls)}/>
      <circle
        class="posted"
        transform="translate({scale.point(@bag.mail.from, @bag.mail.posted).text()})"
        r="3.5"
      />
      if @spots[id] is some(spot) and spot != end {
        <path class="tether" d={scale.path([end, spot])}/>
      }
    }
  </g>
}

// The bag itself, and its crosses. They only fade right back while there's still a game to read.
view Marks(scale: Scale, id: Int, on.hover: Int?) {
  live mail = session.game.board.bags[id].mail

  <g
    class="marks of-{@mail.contents.owner.name}"
    class.finished={not session.game.is_open(id) and not session.game.is_over()}
    class.faded={session.selection.bag is not none and session.selection.bag != id}
    role="presentation"
    transform="translate(0 {nudge(@mail.contents.owner)})"
    data-bag={@mail.contents.name}
    on.click={session.selection.select(id)}
    on.pointerenter={on.hover(id)}
    on.pointerleave={on.hover(none)}
  >
    if @spots[id] is some(spot) {
      <g
        class="token"
        transform="translate({scale.point(spot.at, spot.time).text()})"
        data-tip="{@mail.contents.label} {words.errand(@mail)}"
      >
        <Sack contents={@mail.contents} is_lost={session.game.is_lost(id)}/>
      </g>
    }
    for index, event in session.game.story_of(id) key index {
      if event.is_missed_connection() { <Miss scale={scale} miss={event}/> }
    }
  </g>
}

// The selected bag's route, and its deadline.
view WayAhead(scale: Scale, id: Int) {
  live bag = session.game.board.bags[id]

  if advice.route_for(id) is some(legs) {
    course = scale.path(traces.ahead(@bag, legs, session.game.board.now))
    <path class="glow" d={course}/>
    <path class="planned" d={course}/>
  }
  <path
    class="deadline"
    transform="translate({scale.point(@bag.mail.to, @bag.mail.due).text()})"
    d="M0 5V-17L13 -12L0 -7"
  />
}

view Miss(scale: Scale, miss: Event) {
  <g
    class="miss"
    transform="translate({scale.point(miss.at, miss.time).text()})"
    data-tip="{clock.label(miss.time)}, {words.report(session.game.board, miss)}"
  >
    <Cross is_crowded={miss.what is :left_hanging(_, _)}/>
  </g>
}

view Cross(is_crowded: Bool) {
  if is_crowded { <circle class="crowded" r="8"/> }
  <path class="cross" d="M-4 -4l8 8M4 -4l-8 8"/>
}

pub view Legend() {
  <ul class="legend of-red">
    <Key label="holds one"><path class="thin" d="M-9 6L9 -6"/></Key>
    <Key label="holds two"><path class="thin" d="M-9 4L9 -8M-9 8L9 -4"/></Key>
    if not session.game.is_over() {
      <Key label="route"><path class="planned" d="M-9 0H10"/></Key>
    }
    <Key label="deadline"><path class="deadline" d="M-4 8V-8L7 -4L-4 0"/></Key>
    <Key label="crowded out"><Cross is_crowded={true}/></Key>
    <Key label="missed"><Cross is_crowded={false}/></Key>
  </ul>
}

view Key(label: Str, children: view()) {
  <li><svg viewBox="-10 -10 20 20" aria-hidden="true">children()</svg>{label}</li>
}
