import crc
import ./hope

test "on every day, all sixteen bags are dealt, and each can be delivered by noon" {
  set_time_limit(120s)
  for day in 1..=last_day {
    board = deal(day)
    expect board.bags.map(bag => bag.mail.contents) == Contents.all
    expect board.bags.all(bag => bag.mail.from != bag.mail.to and bag.mail.due <= clock.noon)
    expect hope.open_bags(board, :red).size == 8 and hope.open_bags(board, :blue).size == 8
  }
}

test "a day's number decides its deal" { expect deal(7) == deal(7) and deal(7) != deal(8) }

// A checksum of all that a saved game's moves depend on, including the order of the bags.
fn fingerprint(board: Board) -> Text {
  trains =
    board.trains.map(train => "{train.line.name} {train.heading.name} {train.starts} {train.room}")
  post = board.bags.map(bag => {
    mail = bag.mail
    worth = "{mail.contents.name} {mail.contents.owner.name} {mail.contents.rate.points}"
    "{worth} {mail.from.name} {mail.to.name} {mail.posted} {mail.due}"
  })

  Int(crc.crc32(0, (trains + post).join("\n"))).hex(8)
}

// One for each day, in order, taken from the game as it first landed.
const first_fingerprints: [u8] = embed "golden/deals.txt"

// If this fails, that day's saved games are spoiled, so mend the code and not the file. The planner
// helps to deal, so a change there can do it too.
test "every day is dealt as it was when its games were saved" {
  set_time_limit(120s)
  expected = first_fingerprints.words().list()
  expect expected.size == last_day
  var changed = List<Int>()
  for day in 1..=last_day {
    if fingerprint(deal(day)).bytes != expected[day - 1] { changed.push(day) }
  }

  expect changed == []
}
