// The end of the day: who won, and a diagram of every delivery and missed connection.
import extra/zoomable { Zoomable }
import widgets/tabs
import ./clock
import ./days
import ./desk { Tray }
import ./diagram { Diagram, Legend }
import ./grid { Scale }
import ./ledger { Ledger }
import ./mail { Side }
import ./map { RailwayMap }
import ./session
import ./sides
import ./waybill { Waybill }

const filters: List<Side?> = [none, Side.red, Side.blue]

pub view Closing() {
  var filter: Side? = none
  live board = session.game.board
  live ids = if @filter is some(side) { @board.bags_of(side) } else { @board.ids() }

  // The selected bag is traced even if it's the other side's.
  live traced = @board.ids().filter(id => @ids.has(id) or session.selection.bag == id)

  fn show(side: Side?) {
    @filter = side
    session.selection.select(none)
  }

  <section class="sheet closing" aria-label="The closing diagram">
    <header class="sheet-top">
      <tabs.Tabs
        id="filter"
        aria-label="Whose bags"
        items={filters}
        selected={@filter}
        on.select={show(value)}
      >
        view label(choice) {
          if choice is some(side) { "{sides.whose(side)} bags" } else { "Every bag" }
        }
      </tabs.Tabs>
      <Legend/>
    </header>
    <tabs.Panel id="filter">
      <Zoomable label="The day's journeys">
        <Diagram scale={Scale { row: 38.0 }} ids={@traced}/>
      </Zoomable>
    </tabs.Panel>
  </section>
  <Replay/>
  <section class="sheet ledger"><Ledger ids={@ids}/></section>
}

view Replay() {
  <section class="sheet">
    <header class="sheet-top replay">
      <button on.click={session.playback.watch_or_pause()}>
        if session.playback.is_watching { "Pause" } else { "Watch again" }
      </button>
      <input
        type="range"
        aria-label="Time"
        aria-valuetext={clock.label(session.playback.wanted_time)}
        min="0"
        max={session.game.board.now}
        value={session.playback.wanted_time}
        on.input={session.playback.wind_to(value)}
      />
      <b>{clock.label(session.playback.wanted_time)}</b>
    </header>
    <RailwayMap/>
  </section>
}

pub view Result() {
  // This takes the desk's place, so at first a press may be meant for a button that has gone.
  var has_settled = false

  task settle {
    await sleep(2s)
    @has_settled = true
  }

  <section class="sheet result" aria-label="Result">
    <header>
      <p>"The last post"</p>
      <h2 tabindex="-1" autofocus>{verdict()}</h2>
    </header>
    for side in Side.all { <Tally side={side}/> }
    <footer>
      <button
        class="primary"
        disabled={not @has_settled}
        on.click={session.start(session.day % days.last_day + 1, session.opponent)}
      >
        "Next day"
      </button>
      <button disabled={not @has_settled} on.click={session.start(session.day, session.opponent)}>
        "Play this day again"
      </button>
    </footer>
    if session.selection.bag is some(id) {
      <Waybill id={id}/>
    } else {
      <p class="hint">"Pick a bag to read its story, and again to put it down."</p>
    }
  </section>
}

fn verdict() -> Text {
  board = session.game.board
  winner = session.game.leader() else return "A draw, {board.score(:red)} all"
  verb = if sides.is_you(winner) { "win" } else { "wins" }
  "{sides.name(winner)} {verb}, {board.score(winner)} to {board.score(winner.other())}"
}

view Tally(side: Side) {
  live ids = session.game.board.bags_of(side)
  live delivered = @ids.count(id => session.game.board.bags[id].is_delivered())
  live crowded = @ids.count(id => not session.game.crowders_of(id).is_empty())

  <div class="tally of-{side.name}">
    <p>
      <b>{sides.name(side)}</b>
      " delivered {@delivered} of {@ids.size}."
      if @crowded > 0 { " Full trains left {@crowded} hanging." }
    </p>
    <Tray label="Bags" ids={@ids}/>
  </div>
}
