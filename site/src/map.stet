// The railway, with every train and every bag in its place.
import ./atlas { Point, facing }
import ./board { Board }
import ./markers { Route, Targets }
import ./pan { Pan }
import ./railway { Heading, Station, Train, across_from, terminus }
import ./sack { Sack, sack_width }
import ./scenery { Scenery, Ways }
import ./session
import ./words

pub view RailwayMap() {
  live board = session.game.board_at(session.wanted_time)
  live center = session.selected.map(id => @board.bags[id].last_seen_at(@board.now)) else :crossley

  <Pan id="map" focus={atlas.spot(@center).x / F64(atlas.width)}><Drawing/></Pan>
}

view Drawing() {
  // While the trains are running, the bags are where they were when the trains set off.
  live tick = session.shown_time.floor().to_int_clamped(0, session.game.board.now)
  live board = session.game.board_at(@tick)

  <svg
    class="map"
    viewBox="0 0 {atlas.width} {atlas.height}"
    role="img"
    aria-label="Map of the railway"
  >
    <Scenery/>
    if session.selected is some(id) { <Route id={id}/> }
    <Ways/>
    for station in Station.all { <Halt board={@board} station={station}/> }
    for train in @board.trains {
      if atlas.train_placement(train, session.shown_time) is some(placement) {
        <g class="train on-{train.line.name}" transform={placement} data-train={train.number}>
          <MailTrain board={@board} train={train}/>
        </g>
      }
    }
    for id, bag in @board.bags key id {
      if bag.is_on_road(@board.now)
          and bag.place is :cart(to, _)
          and across_from(to) is some(from) {
        share = 0.3 + (session.shown_time - F64(@tick)) * 0.7
        <Cart board={@board} ids={[Int(id)]} at={atlas.on_road(from, to, share).moved(0.0, -12.0)}/>
      }
    }
    if @tick == session.game.board.now and session.selected is some(id) { <Targets id={id}/> }
  </svg>
}

view Halt(board: Board, station: Station) {
  live waiting = board.ids()
    .filter(id => board.bags[id].place is :cart(at, ready) and at == station and ready <= board.now)
  live shelved = board.ids().filter(id => board.bags[id].place is :shelf(at, _) and at == station)
  live awaited = board.ids().filter(id => board.bags[id].net() == station)

  <g class="on-{station.line.name}" data-station={station.name}>
    <g transform="translate({atlas.spot(station).text()})">
      for heading in Heading.all {
        if station != terminus(station.line, heading) {
          <Hook board={board} station={station} heading={heading}/>
        }
      }
      for place, id in @awaited key id {
        <Net board={board} id={id} x={(F64(place) - F64(@awaited.size - 1) / 2.0) * 19.0}/>
      }
      <path class="wall" d="M-13 -4V-19H13V-4Z"/>
      <path class="roof" d="M-17 -18L-11 -27H11L17 -18ZM-3 -4V-14H3V-4Z"/>
      <rect class="nameboard" x="-40" y="11" width="80" height="20" rx="10"/>
      <text class="name" y="25.5">{station.label}</text>
      if not @shelved.is_empty() { <Shelf board={board} ids={@shelved}/> }
    </g>
    if not @waiting.is_empty() {
      <Cart board={board} ids={@waiting} at={atlas.yard(station)}/>
    }
  </g>
}

view Hook(board: Board, station: Station, heading: Heading) {
  live ids = board.hanging(station, heading)

  <g class="hook" data-heading={heading.name}>
    <path
      class="iron"
      transform="scale({facing(heading)} 1)"
      d="M30 -4V-52q0 -6 6 -6h{9.0 + F64(max(@ids.size, 1) - 1) * sack_width}v5M30 -47l9 -11"
    />
    for place, id in @ids key id {
      <Piece
        board={board}
        id={id}
        x={facing(heading) * (45.0 + F64(place) * sack_width)}
        y={-43.0}
      />
    }
  </g>
}

view Net(board: Board, id: Int, x: F64) {
  live contents = board.bags[id].mail.contents

  <g class="net of-{@contents.owner.name}" transform="translate({x} -46)">
    <path d="M-9 0H9Q8 16 0 16T-9 0ZM-4 0L6 11M3 0L8 6M-9 2L3 15M4 0L-6 11M-3 0L-8 6M9 2L-3 15"/>
    <text y="-3">{@contents.initial()}</text>
  </g>
}

view Shelf(board: Board, ids: [Int]) {
  <g class="shelf" transform="translate({-F64(ids.size - 1) * sack_width * 0.35} 42) scale(0.7)">
    <path class="plank" d="M-14 17v-4h{F64(ids.size) * sack_width + 7.0}v4"/>
    for place, id in ids key id {
      <Piece board={board} id={id} x={F64(place) * sack_width} y={0.0}/>
    }
  </g>
}

// A yard is three bags wide. More than that are stacked, and a tall load is drawn smaller.
view Cart(board: Board, ids: [Int], at: Point) {
  columns = if ids.size <= 6 { 3 } else { 4 }
  length = F64(min(ids.size, columns)) * sack_width
  bottom = F64((ids.size - 1) / columns) * sack_width

  <g class="cart" transform="translate({at.text()}) scale({3.0 / F64(columns)})">
    <path class="plank" d="M-12 {bottom + 13.0}h{length + 3.0}l7 -6"/>
    <circle class="cartwheel" cx={(length - sack_width) / 2.0} cy={bottom + 17.0} r="4.5"/>
    for place, id in ids key id {
      (column, row) = (F64(place % columns), F64(place / columns))
      <Piece board={board} id={id} x={column * sack_width} y={bottom - row * sack_width}/>
    }
  </g>
}

// The van's tail is at the origin, so two trains that cross at a station don't hide each other.
view MailTrain(board: Board, train: Train) {
  live length = F64(train.room) * sack_width + 6.0
  live ids = board.aboard(train)

  <g transform="scale({facing(train.heading)} 1)">
    <rect class="van" x="2" y="-27" width={@length} height="22" rx="3"/>
    <g transform="translate({@length + 5.0} 0)">
      <path
        class="engine"
        d="M-3 -6v-2h3v-15h-2v-3h15v3h-1v5h5q2 -5 5 0h4l-1 -8h6l-1 8q4 0 4 5v3l3 4Z"
      />
      <rect class="window" x="3" y="-21" width="6" height="6"/>
      <path class="steam" d="M27 -29a3 3 0 0 0 -3 -5a5 5 0 0 0 -9 -2a4 4 0 1 0 -1 7Z"/>
    </g>
    for x in [8.0, @length - 4.0, @length + 11.0, @length + 22.0, @length + 33.0]
        key x.to_fixed(0) {
      <circle class="wheel" cx={x} cy="-4.5" r="3.5"/>
    }
  </g>
  for berth in 0..train.room {
    x = facing(train.heading) * (15.5 + F64(berth) * sack_width)
    if @ids.get(berth) is some(id) {
      <Piece board={board} id={id} x={x} y={-17.0}/>
    } else {
      <circle class="berth" cx={x} cy="-17" r="6"/>
    }
  }
}

view Piece(board: Board, id: Int, x: F64, y: F64) {
  live bag = board.bags[id]
  live is_lost = session.game.loss_of(id) is some(loss) and loss.time <= board.now

  <g
    class="piece"
    role="presentation"
    transform="translate({x} {y})"
    data-bag={@bag.mail.contents.name}
    data-tip="{@bag.mail.contents.label} {words.errand(@bag.mail)}"
    on.click={session.select(id)}
  >
    if session.selected == id { <circle class="halo" r="17"/> }
    <g class="arrival">
      <Sack contents={@bag.mail.contents} is_lost={@is_lost}/>
      if @is_lost { <path class="cross" d="M-4.5 -14l9 9M4.5 -14l-9 9"/> }
    </g>
  </g>
}
