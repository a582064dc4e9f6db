// The railway, with every train and every bag in its place.
import ./atlas { facing }
import ./layout { Layout, Load }
import ./markers { Route, Targets }
import ./measures { net_width, sack_height, sack_width, small_scale }
import ./pan { Pan }
import ./railway { Heading, Station, Train, terminus }
import ./sack { Sack }
import ./scenery { Scenery, Ways }
import ./session
import ./words

// While the trains are running, the bags are where they were when the trains set off.
live tick = session.playback.shown_time.floor().to_int_clamped(0, session.game.board.now)
live drawn = session.game.board_at(@tick)
live places = Layout(@drawn)

fn placement_of(id: Int) -> Text? { @places.placement(@drawn, id, session.playback.shown_time) }

pub view RailwayMap() {
  live board = session.game.board_at(session.playback.wanted_time)
  live center =
    session.selection.bag.map(id => @board.bags[id].last_seen_at(@board.now)) else :crossley

  <Pan id="map" focus={atlas.spot(@center).x / F64(atlas.width)}><Drawing/></Pan>
}

view Drawing() {
  live carted = @drawn.ids().filter(id => @drawn.bags[id].is_on_road(@drawn.now))

  <svg
    class="map"
    viewBox="0 0 {atlas.width} {atlas.height}"
    role="img"
    aria-label="Map of the railway"
  >
    <Scenery/>
    if session.selection.bag is some(id) { <Route id={id}/> }
    <Ways/>
    for station in Station.all { <Halt station={station}/> }
    for train in @drawn.trains {
      if atlas.train_placement(train, session.playback.shown_time) is some(placement) {
        <g class="train on-{train.line.name}" transform={placement} data-train={train.number}>
          <MailTrain train={train}/>
        </g>
      }
    }
    for id in @carted { <Cart count={1} transform={placement_of(id)}/> }
    if session.selection.bag is some(id) and placement_of(id) is some(placement) {
      <circle class="halo" transform={placement} r="17"/>
    }

    // The bags come after all that holds them, so that nothing covers a letter or takes its click.
    for station in Station.all {
      <g data-station={station.name}>
        for heading in Heading.all {
          <Pieces ids={@drawn.hanging(station, heading)} class="hook" data-heading={heading.name}/>
        }
        <Pieces ids={@drawn.shelved(station)} class="shelf"/>
        <Pieces ids={@drawn.waiting(station)} class="cart"/>
      </g>
    }
    for train in @drawn.trains {
      <Pieces ids={@drawn.aboard(train)} data-train={train.number}/>
    }
    <Pieces ids={@carted} class="cart"/>
    if @tick == session.game.board.now and session.selection.bag is some(id) {
      <Targets id={id} bags={@places}/>
    }
  </svg>
}

view Halt(station: Station) {
  live awaited = @drawn.awaited(station)
  live shelved = @drawn.shelved(station).size
  live waiting = @drawn.waiting(station).size

  <g class="on-{station.line.name}" data-station={station.name}>
    <g transform="translate({atlas.spot(station).text()})">
      for heading in Heading.all {
        if station != terminus(station.line, heading) {
          <Hook heading={heading} count={@drawn.hanging(station, heading).size}/>
        }
      }
      for place, id in @awaited key id {
        <Net id={id} x={(F64(place) - F64(@awaited.size - 1) / 2.0) * net_width}/>
      }
      <path class="wall" d="M-13 -4V-19H13V-4Z"/>
      <path class="roof" d="M-17 -18L-11 -27H11L17 -18ZM-3 -4V-14H3V-4Z"/>
      <Nameboard station={station}/>
    </g>
    if @shelved > 0 { <Shelf station={station} count={@shelved}/> }
    if @waiting > 0 {
      <Cart count={@waiting} transform="translate({atlas.yard(station).text()})"/>
    }
  </g>
}

view Nameboard(station: Station) {
  (width, height) = (measures.nameboard_width, measures.nameboard_height)

  <rect
    class="nameboard"
    x={-width / 2.0}
    y={measures.nameboard_y - height / 2.0}
    width={width}
    height={height}
    rx={height / 2.0}
  />
  <text class="name" y={measures.nameboard_y + 4.5}>{station.label}</text>
}

// The post bends into the arm, which reaches as far as the last bag, and has a brace below it.
view Hook(heading: Heading, count: Int) {
  (post, arm, bend) = (measures.hook_post_x, measures.hook_arm_y, 6.0)
  reach = measures.hung_x(max(count, 1) - 1) - post - bend

  <path
    class="iron"
    transform="scale({facing(heading)} 1)"
    d="M{post} -4V{arm + bend}q0 {-bend} {bend} {-bend}h{reach}v5M{post} {arm + 11.0}l9 -11"
  />
}

view Net(id: Int, x: F64) {
  live contents = @drawn.bags[id].mail.contents

  // The rim leaves a gap between two nets.
  (end, depth) = ((net_width - 1.0) / 2.0, measures.net_depth)
  outline = "M{-end} 0H{end}Q{end - 1.0} {depth} 0 {depth}T{-end} 0Z"

  <g class="net of-{@contents.owner.name}" transform="translate({x} {measures.net_rim_y})">
    <path d="{outline}M-4 0L6 11M3 0L8 6M-9 2L3 15M4 0L-6 11M-3 0L-8 6M9 2L-3 15"/>
    <text y="-3">{@contents.initial()}</text>
  </g>
}

view Shelf(station: Station, count: Int) {
  <path
    class="plank"
    transform="translate({layout.shelf_origin(station, count).text()}) scale({small_scale})"
    d="M-14 17v-4h{F64(count) * sack_width + 7.0}v4"
  />
}

// The first bag of its top row goes at the origin.
view Cart(count: Int, ...g) {
  load = Load(count)
  (length, bottom) = (F64(load.columns) * sack_width, F64(load.rows - 1) * sack_height)

  <g ...>
    <g transform="scale({load.scale})">
      <path class="plank" d="M-12 {bottom + 13.0}h{length + 3.0}l7 -6"/>
      <circle class="cartwheel" cx={(length - sack_width) / 2.0} cy={bottom + 17.0} r="4.5"/>
    </g>
  </g>
}

// The van's tail is at the origin, so two trains that cross at a station don't hide each other.
view MailTrain(train: Train) {
  live length = F64(train.room) * sack_width + 6.0

  <g transform="scale({facing(train.heading)} 1)">
    <rect class="van" x="2" y="-27" width={@length} height="22" rx="3"/>
    <g transform="translate({@length + 5.0} 0)">
      <path
        class="engine"
        d="M-3 -6v-2h3v-15h-2v-3h15v3h-1v5h5q2 -5 5 0h4l-1 -8h6l-1 8q4 0 4 5v3l3 4Z"
      />
      <rect class="window" x="3" y="-21" width="6" height="6"/>
      <path class="steam" d="M27 -29a3 3 0 0 0 -3 -5a5 5 0 0 0 -9 -2a4 4 0 1 0 -1 7Z"/>
    </g>
    for x in [8.0, @length - 4.0, @length + 11.0, @length + 22.0, @length + 33.0]
        key x.to_fixed(0) {
      <circle class="wheel" cx={x} cy="-4.5" r="3.5"/>
    }
  </g>
  for number in @drawn.aboard(train).size..train.room {
    at = atlas.berth(train.heading, number)
    <circle class="berth" cx={at.x} cy={at.y} r="6"/>
  }
}

view Pieces(ids: [Int], ...g) {
  if ids.is_empty() { return }
  <g ...>
    for id in ids { <Piece id={id}/> }
  </g>
}

view Piece(id: Int) {
  live bag = @drawn.bags[id]
  live is_lost = session.game.loss_of(id) is some(loss) and loss.time <= @drawn.now

  <g
    class="piece"
    role="presentation"
    transform={placement_of(id)}
    data-bag={@bag.mail.contents.name}
    data-tip="{@bag.mail.contents.label} {words.errand(@bag.mail)}"
    on.click={session.selection.select(id)}
  >
    <g class="arrival">
      <Sack contents={@bag.mail.contents} is_lost={@is_lost}/>
      if @is_lost { <path class="cross" d="M-4.5 -14l9 9M4.5 -14l-9 9"/> }
    </g>
  </g>
}
