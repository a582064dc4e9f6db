import test_tabs { BrowserTab, css, wait }
import ./board { Board, train_at_hook }
import ./careless
import ./game { Game }
import ./mail { Bag, Contents }
import ./moves { Move }
import ./railway { across_from }
import ./playing {
  follow_advice, follow_to_end, follow_until, idle_day, is_within, open_game, open_idle_close,
  plan_bar, resume_game, select_bag, start_game, time_shown, wait_turns,
}

with test_tabs

fn letters(tab: BrowserTab, place: Str) -> Text {
  wait(3s)
  tab.texts(css(".map {place} text")).sorted().join("")
}

test "the map shows a bag on its cart, its hook, its train and its shelf, and only ever once" {
  tab = open_game()
  expect letters(tab, "[data-station=marram] .cart") == "A"
  follow_advice(tab, "antitoxin")
  expect letters(tab, "[data-station=crossley] .cart") == "A"
  follow_advice(tab, "antitoxin")
  follow_advice(tab, "antitoxin")
  expect letters(tab, "[data-station=crossley] [data-heading=east]") == "A"
  expect letters(tab, "[data-station=denholm] .net") == "A"
  wait_turns(tab, 1)
  expect letters(tab, "[data-train='11']") == "A"
    and tab.count(css(".map [data-train='11'] .berth")) == 1
  expect letters(tab, ".piece") == "ACFKLS"
  wait_turns(tab, 1)
  follow_advice(tab, "antitoxin")
  expect letters(tab, "[data-station=tarn] .shelf") == "A"
  expect letters(tab, ".piece") == "ACDFKLNS"
}

test "a bag can be selected and hung on the map" {
  tab = open_game()
  expect tab.count(css(".route")) == 3 and tab.texts(css(".target.best")) == ["cart"]
  tab.click(css(".map [data-bag=fruitcake]"))
  expect tab.texts(css(".target")) == ["hang", "cart"]
  tab.click(css(".target.best"))
  expect time_shown(tab) == "6:10"
  expect letters(tab, "[data-station=elmstead] [data-heading=west]") == "F"
}

test "the fourth bag on Elmstead's cart is still on the map" {
  set_time_limit(120s)
  tab = open_game()
  resume_game(tab, 213, idle_day[..36])
  expect is_within(tab.bounding_box(css(".map [data-bag=rhubarb]")), tab.bounding_box(css(".map")))
}

test "in the replay, a bag looks abandoned from the time when it was, and still shows its side" {
  set_time_limit(120s)
  tab = open_idle_close(7, :quill)
  tab.type("Time", "18")
  expect tab.texts(css(".replay b")) == ["9:00"]
  expect letters(tab, "[data-bag=banknotes] .of-red:not(.lost)") == "B"
  tab.type("Time", "19")
  expect letters(tab, "[data-bag=banknotes] .of-red.lost") == "B"
}

test "at every time in a replay, the bags that look abandoned are those that had been by then" {
  set_time_limit(300s)
  day = each(1, 2, 3)
  tab = open_game()
  resume_game(tab, day, careless.finished(day, 0).moves)
  for game in careless.positions(day, 0) + [careless.finished(day, 0)] {
    if game.mover() == :blue { continue }
    tab.type("Time", "{game.board.now}")
    abandoned = game.abandoned.map(id => game.board.bags[id].mail.contents.initial())
    expect tab.texts(css(".map .lost text")).sorted() == abandoned.sorted()
    expect tab.count(css(".map .cross")) == abandoned.size
  }
}

// Each marker is on the map, and clear of the bags, the nets' letters and the other markers.
fn expect_nothing_under_a_marker(tab: BrowserTab) {
  things = tab.bounding_boxes(css(".map :is(.sack, .net text, .target)"))
  for marker in tab.bounding_boxes(css(".target")) {
    expect is_within(marker, tab.bounding_box(css(".map")))
    expect things.count(thing => thing.overlaps(marker)) == 1
  }
}

test "a net marker and the bag on a train at its station can both be read" {
  set_time_limit(120s)
  tab = open_game()
  resume_game(tab, 1, [Move.work(5, :hang(:west)), Move.work(13, :hang(:east))] + idle_day[..6])
  select_bag(tab, "fruitcake")
  expect time_shown(tab) == "6:40" and letters(tab, "[data-train='11']") == "K"
  expect tab.is_visible(css(".target[data-tip='Net at Crossley']"))
  expect_nothing_under_a_marker(tab)
}

test "in a random game, no net marker covers a bag" {
  set_time_limit(300s)
  day = each(1, 2)
  tab = open_game()
  for game in careless.positions(day, 0) {
    id = game.board.bags_of(game.mover())
        .first_where(mine => game.is_open(mine) and game.jobs_for(mine).any(job => job is :net(_)))
      else continue
    if game.moves.size % 3 != 0 { continue }
    resume_game(tab, day, game.moves)
    select_bag(tab, game.board.bags[id].mail.contents.name)
    expect tab.count(css(".target[data-tip^='Net at']")) > 0
    expect_nothing_under_a_marker(tab)
  }
}

fn letter_of(contents: Contents) -> Text { css(".map [data-bag={contents.name}] text") }

// No other bag and no marker reaches its letter, and a click there selects it.
fn expect_to_show(tab: BrowserTab, contents: Contents) {
  letter = tab.bounding_box(letter_of(contents))
  expect is_within(letter, tab.bounding_box(css(".map")))
  expect tab.bounding_boxes(css(".map :is(.sack, .target)")).count(box => box.overlaps(letter)) == 1

  // Once the day is over, a click on the selected bag would put it down.
  if tab.count(css(".waybill h3"), showing: contents.label) == 0 { tab.click(letter_of(contents)) }
  expect tab.has_text(css(".waybill h3"), contents.label)
}

test "two bags that are carted the same way along one road both show" {
  set_time_limit(300s)
  tab = open_game()
  start_game(tab, "Mrs Thackeray", 17)
  follow_to_end(tab)
  tab.type("Time", "8")
  expect tab.texts(css(".replay b")) == ["7:20"]
  for contents in [Contents.contracts, Contents.serum] {
    expect_to_show(tab, contents)

    // It's between the two stations.
    letter = tab.bounding_box(letter_of(contents))
    north = tab.bounding_box(css("[data-station=ravenscar] .nameboard"))
    south = tab.bounding_box(css("[data-station=barrow] .nameboard"))
    expect south.x < letter.x < north.x + north.width and north.y < letter.y < south.y
  }
}

// The ways in which a part of the map gets busy.
type Crowd = road | road_by_shelf | hook_by_train | trains_meeting | hook | yard | shelf

fn is_in_crowd(crowd: Crowd, board: Board, bag: Bag, other: Bag) -> Bool {
  now = board.now
  match (crowd, bag.place, other.place) {
    (:road, _, _) => bag.is_on_road(now) and other.is_on_road(now) and other.place == bag.place
    (:road_by_shelf, :cart(to, _), :shelf(at, _)) => bag.is_on_road(now) and across_from(to) == at
    (:hook_by_train, _, _) => train_at_hook(board.trains, bag.place, now) is not none
      and is_in_crowd(:hook, board, bag, other)
    // The stations on the coast are so close that a long train's engine reaches the next van.
    (:trains_meeting, :train(train, _), _) => board.trains.any(long => {
      (train.line, train.heading, long.line, long.heading) == (:coast, :east, :coast, :west)
        and long.room == 2
        and 2 * now + 1 == train.starts + long.starts + long.line.length
    })
    (:hook, :hook(at, way, _, _), :hook(other_at, other_way, _, _)) =>
      (at, way) == (other_at, other_way)
    (:yard, :cart(at, _), :cart(other_at, ready)) => at == other_at and ready <= now
    (:shelf, :shelf(at, _), :shelf(other_at, _)) => at == other_at
    else => false
  }
}

fn size_of(crowd: Crowd, board: Board) -> Int {
  board.bags.map(bag => board.bags.count(other => is_in_crowd(crowd, board, bag, other))).max()
    else 0
}

// Random games and huddled ones, each with its day.
fn busy_games() -> List<(Int, Game)> {
  List.filled_by(60, index => {
    day = index + 1
    heading = Heading.all[index % 2]
    (
      Int(day),
      if index % 3 == 0 { careless.huddled(day, heading) } else { careless.finished(day, 0) },
    )
  })
}

// The pointer reaches each corner of the letter, so nothing is drawn over it.
fn expect_on_top(tab: BrowserTab, contents: Contents) {
  letter = tab.bounding_box(letter_of(contents))
  for (across, down) in [(0.15, 0.25), (0.85, 0.25), (0.15, 0.75), (0.85, 0.75)] {
    tab.point_at(letter_of(contents), letter.width * across, letter.height * down)
  }
}

test "at the busiest times of a replay, every bag's letter shows, and a click on it selects the bag" {
  set_time_limit(300s)
  crowd = each(Crowd.all)
  times = busy_games().flat_map(((day, game)) => game.past.map(board => (day, game.moves, board)))
  (day, moves, board) = times.max_by(time => size_of(crowd, time.2)) else panic("games have ticks")
  expect size_of(crowd, board) >= 2
  tab = open_game()
  resume_game(tab, day, moves)
  tab.type("Time", "{board.now}")
  wait(1s)
  for bag in board.bags {
    if bag.mail.posted > board.now { continue }
    expect_on_top(tab, bag.mail.contents)
    expect_to_show(tab, bag.mail.contents)
  }
}

test "the cart marker leaves the bags on a shelf in view, and doesn't take their clicks" {
  set_time_limit(300s)
  tab = open_game()
  tab.resize(each(1280, 390), 800)
  start_game(tab, "Mr Pennifold", 8)
  follow_until(tab, "8:40")
  wait(5s)
  expect letters(tab, "[data-station=elmstead] .shelf") == "FKS"
  expect tab.has_text(css(".waybill h3"), "Banknotes")
  marker = tab.bounding_box(css(".target", text: "cart"))
  expect is_within(marker, tab.bounding_box(css(".scrolls#map")))
  for contents in [Contents.serum, Contents.kippers] { expect_on_top(tab, contents) }
  expect_to_show(tab, :fruitcake)
  expect time_shown(tab) == "8:40" and plan_bar(tab).1 == "Total 24"
}

// How many bags are at the station where this one is in hand, or at the far end of its road.
fn neighbors(board: Board, id: Int) -> Int {
  at = board.bags[id].in_hand_at(board.now) else return 0
  board.bags.count(bag => {
    seen = bag.last_seen_at(board.now)
    bag.mail.posted <= board.now and (seen == at or seen == across_from(at))
  })
}

test "at the busiest ends of each road, no marker covers a bag or another marker" {
  set_time_limit(300s)
  games =
    List.filled_by(30, index => careless.positions(index + 1, 0).map(game => (index + 1, game)))
  tab = open_game()
  for station in Station.all.filter(other => across_from(other) is not none) {
    turns = games.flatten().flat_map(((day, game)) => {
      game.board.bags_of(game.mover())
        .filter(id => game.board.bags[id].in_hand_at(game.board.now) == station)
        .map(id => (day, game, id))
    })

    (day, game, id) =
      turns.max_by(turn => neighbors(turn.1.board, turn.2)) else panic("a bag has stood there")
    resume_game(tab, day, game.moves)
    expect_to_show(tab, game.board.bags[id].mail.contents)
    expect tab.count(css(".target")) == game.jobs_for(id).size
    expect_nothing_under_a_marker(tab)
  }
}
