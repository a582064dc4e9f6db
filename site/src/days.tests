import ./hope

test "on every day, all sixteen bags are dealt, and each can be delivered by noon" {
  set_time_limit(120s)
  for day in 1..=last_day {
    board = deal(day)
    expect board.bags.map(bag => bag.mail.contents) == Contents.all
    expect board.bags.all(bag => bag.mail.from != bag.mail.to and bag.mail.due <= clock.noon)
    expect hope.open_bags(board, :red).size == 8 and hope.open_bags(board, :blue).size == 8
  }
}

test "a day's number decides its deal" { expect deal(7) == deal(7) and deal(7) != deal(8) }
