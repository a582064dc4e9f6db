// The whole day plan: what becomes of each bag, and the job for each turn.
import fields
import extra/data_table { Query }
import ./clock
import ./picking
import ./sack { SackIcon }
import ./session
import ./words

pub view PlanSheet() {
  <div class="plan-sheet">
    <Bookings/>
    <Turns/>
  </div>
}

data Booking { id: Int, bag: Text, standing: Text }
Booking is fields.Fields

view Bookings() {
  live board = session.game.board
  live columns = [
    data_table.column("bag", "Bag", sortable: false),
    data_table.column("standing", "In the plan", sortable: false, cell_class: "wrap"),
    data_table.column("pick", "Pick", sortable: false, has_data: false),
  ]
  live rows = session.plan.standings
    .map((id, standing) => Booking {
      id,
      bag: @board.bags[id].mail.contents.label,
      standing: words.standing(standing),
    })
    .sorted_by(row => @board.bags[row.id].mail.posted)
  live table = data_table.table(@rows, row => row.bag, @columns)

  <data_table.Table
    table={@table}
    label="Bookings"
    empty="No bags are left."
    cards={false}
    class="bookings"
  >
    view cell(row, field) {
      match field {
        "bag" => <Line id={row.id} text={row.bag}/>
        "pick" => <PickMark id={row.id} name={row.bag}/>
        else => <span class.left-out={not session.plan.is_booked(row.id)}>{row.standing}</span>
      }
    }
  </data_table.Table>
}

view PickMark(id: Int, name: Str) {
  status = picking.status(id) else return

  if status is :lapsed { return }

  <div class="pick">
    if status is :steers(pick) and pick.was_full {
      <small data-tip="It was full when it was picked, so it doesn't bind">"Was full"</small>
    } else {
      <b>"Picked"</b>
    }
    <button class="link" aria-label="Drop the pick for {name}" on.click={picking.drop(id)}>
      "Drop"
    </button>
  </div>
}

data Turn { time: Text, bag: Int?, job: Text }
Turn is fields.Fields

fn turns() -> List<Turn> {
  day = session.plan.day
  List.filled_by(day.turns.size, turn => {
    (board, move) = (day.boards[turn], day.turns[turn])
    time = clock.label(board.now)
    :work(id, job) = move else return Turn { time, bag: none, job: "Free" }
    Turn { time, bag: id, job: words.full_order(board, id, job) }
  })
}

view Turns() {
  live columns = [
    data_table.column("time", "Turn", sortable: false),
    data_table.column("job", "Job", sortable: false, cell_class: "wrap"),
  ]
  live rows = turns()
  live table = data_table.table(@rows, row => row.time, @columns, Query { page_size: clock.noon })

  <data_table.Table table={@table} label="Turns" cards={false} class="turns">
    view cell(row, field) {
      if field == "time" {
        {row.time}
      } else if row.bag is some(id) {
        <Line id={id} text={row.job}/>
      } else {
        <i>{row.job}</i>
      }
    }
  </data_table.Table>
}

// Its click takes in the whole row.
view Line(id: Int, text: Str) {
  <button
    class="plain row-link"
    aria-pressed={session.selection.bag == id}
    on.click={session.selection.move_to(id)}
  >
    <SackIcon contents={session.game.board.bags[id].mail.contents}/>
    <span>{text}</span>
  </button>
}
