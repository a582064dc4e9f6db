// The timetable that both postmasters share, as a graph or in print.
import fields
import extra/data_table
import widgets/tabs
import ./clock
import ./diagram { Diagram, Legend }
import ./grid { Scale }
import ./pan { Pan }
import ./railway { Heading, Station }
import ./session

table Format | label: Str {
  graph      | "Train graph"
  printed    | "Timetable"
}

pub view Timetable() {
  var format = Format.graph

  <section class="sheet timetable">
    <header class="sheet-top">
      <tabs.Tabs
        id="layout"
        aria-label="How to show the trains"
        items={Format.all}
        selected={@format}
        on.select={@format = value}
      >
        view label(choice) { {choice.label} }
      </tabs.Tabs>
      if @format == :graph {
        <Legend/>
      } else {
        <small>"A train in bold holds two bags. The others hold one."</small>
      }
    </header>
    <tabs.Panel id="layout">
      match @format {
        :graph => <Graph/>
        :printed => <div class="printed"><PassingTimes/></div>
      }
    </tabs.Panel>
  </section>
}

view Graph() {
  live board = session.game.board

  <Pan id="graph" focus={grid.x_of(F64(@board.now)) / F64(grid.width)}>
    <Diagram scale={Scale { row: 18.0 }} ids={@board.ids()}/>
  </Pan>
}

data Row { station: Station }
Row is fields.Fields

view PassingTimes() {
  live columns = [
    data_table.column("station", "Station", sortable: false),
    data_table.column("east", "Eastbound", cell_class: "wrap", has_data: false),
    data_table.column("west", "Westbound", cell_class: "wrap", has_data: false),
  ]
  live rows = Station.all.map(station => Row { station })
  live table = data_table.table(@rows, row => row.station.name, @columns)

  <data_table.Table table={@table} label="Passing times" cards={false}>
    view cell(row, field) {
      if Heading.from_name(field) is some(heading) {
        <Times station={row.station} heading={heading}/>
      } else {
        <b class="station on-{row.station.line.name}">{row.station.label}</b>
      }
    }
  </data_table.Table>
}

view Times(station: Station, heading: Heading) {
  live board = session.game.board

  for train in @board.trains {
    if train.heading == heading and train.passes(station) is some(time) {
      <span class="passing" class.roomy={train.room > 1} class.gone={time <= @board.now}>
        {clock.label(time)}
      </span>
      " "
    }
  }
}
