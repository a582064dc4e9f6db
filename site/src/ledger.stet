// A table of what became of each bag.
import fields
import extra/data_table
import ./clock
import ./game { Game }
import ./sack { SackIcon }
import ./session
import ./sides
import ./words

data Entry {
  id: Int,
  bag: Text,
  owner: Text,
  journey: Text,
  due: Int,
  outcome: Text,
  crowded_out_by: Text,
  points: Int,
}

Entry is fields.Fields

fn entry_for(game: Game, id: Int) -> Entry {
  bag = game.board.bags[id]
  Entry {
    id,
    bag: bag.mail.contents.label,
    owner: sides.name(bag.owner()),
    journey: "{bag.mail.from.label} to {bag.mail.to.label}",
    due: bag.mail.due,
    outcome: if game.loss_of(id) is some(loss) {
      verb = if loss.what is :given_up { "Given up" } else { "Abandoned" }
      "{verb} at {clock.label(loss.time)}"
    } else {
      words.whereabouts(bag, game.board.now)
    },
    crowded_out_by: words.bag_names(game.board, game.crowders_of(id)),
    points: bag.points(),
  }
}

pub view Ledger(ids: [Int]) {
  live columns = [
    data_table.column("bag", "Bag"),
    data_table.column("owner", "Postmaster"),
    data_table.column("journey", "Journey"),
    data_table.column("due", "Due"),
    data_table.column("outcome", "Outcome", sortable: false),
    data_table.column("crowded_out_by", "Crowded out by", cell_class: "wrap"),
    data_table.column("points", "Points"),
  ]
  live entries = ids.map(id => entry_for(session.game, id))
  live table = data_table.table(@entries, entry => entry.bag, @columns)

  <data_table.Table table={@table} label="Ledger" class="in-pane">
    view cell(entry, field) {
      match field {
        "bag" => <button
          class="plain"
          aria-label={entry.bag}
          aria-pressed={session.selection.bag == entry.id}
          on.click={session.selection.select(entry.id)}
        >
          <SackIcon contents={session.game.board.bags[entry.id].mail.contents}/>
          <b>{entry.bag}</b>
        </button>
        "due" => "{clock.label(entry.due)}"
        else => "{@table.cell_text(entry, field)}"
      }
    }
  </data_table.Table>
}
