import test_tabs { BrowserTab, css, wait }
import ./careless
import ./game { Game }
import ./mail { Contents }
import ./playing {
  deliver_antitoxin, follow_advice, open_game, open_idle_close, read_off, resume_game, wait_turns,
}

with test_tabs

test "a train is drawn through its passing times" {
  tab = open_game()
  expect read_off(tab, ".run:first-child", "d")
    == ["Highfell 6:00", "Ravenscar 6:20", "Tarn 6:40", "Kestrel 7:00"]
}

test "the diagram draws a bag's route and deadline, and then the way that it really went" {
  tab = open_game()
  way: List<Text> = ["Marram 6:00", "Crossley 6:10", "Crossley 6:40", "Denholm 6:50", "Tarn 7:00"]
  expect read_off(tab, ".planned", "d") == way
  expect read_off(tab, ".deadline", "transform") == ["Tarn 7:30"]
  deliver_antitoxin(tab)
  expect read_off(tab, "[data-bag=antitoxin] .travelled", "d") == way
  expect tab.count(css(".diagram [data-bag=antitoxin] .miss")) == 0
}

test "the key calls the dashed line a route, whether it's the bag's own advice or the plan's" {
  tab = open_game()
  tab.click(each("Your bags", "Day plan"))
  expect tab.texts(css(".legend li:has(.planned)")) == ["route"]
}

test "it marks where a bag was crowded out, and where one overshot" {
  tab = open_game()
  follow_advice(tab, "fruitcake")
  wait_turns(tab, 4)
  expect read_off(tab, "[data-bag=serum] .miss:has(.crowded)", "transform") == ["Elmstead 6:30"]
  expect read_off(tab, "[data-bag=fruitcake] .miss", "transform") == ["Denholm 6:40"]
  expect read_off(tab, "[data-bag=fruitcake] .travelled", "d")
    == ["Elmstead 6:00", "Elmstead 6:30", "Denholm 6:40", "Crossley 6:50"]
  expect read_off(tab, ".planned", "d")
    == ["Crossley 6:50", "Barrow 7:00", "Barrow 7:20", "Denholm 7:40"]
}

test "the keyboard can find out why a bag that's still in play missed a connection" {
  tab = open_game()
  follow_advice(tab, "fruitcake")
  wait_turns(tab, 4)
  tab.press_in(css(".bags [data-bag=fruitcake] .about"), "enter")
  expect tab.texts(css(".story .missed")) == ["6:40 carried past Denholm for want of a net"]
}

fn open_misses(game: Game) -> Int {
  game.log.count(event => event.is_missed_connection() and game.is_open(event.bag))
}

test "all that a cross's tooltip says is on the waybill too, where the keyboard can reach it" {
  set_time_limit(120s)
  day = each(1, 2, 3)
  game = careless.positions(day, 0).max_by(open_misses) else panic("a game has turns")
  tab = open_game()
  resume_game(tab, day, game.moves)
  for bag in game.board.bags {
    contents = bag.mail.contents
    tab.press_in(if bag.owner() == :red { "Red's bags" } else { "Blue's bags" }, "enter")
    row = ".bags [data-bag={contents.name}] .about"
    tab.press_in(css("{row}, .tray [aria-label='{contents.label}']"), "enter")

    course = ".diagram [data-bag={contents.name}]"
    tips = List.filled_by(tab.count(css("{course} .miss")), index => {
      tab.attribute(css("{course} :nth-child({index + 1} of .miss)"), "data-tip") else ""
    })

    expect tab.texts(css(".story .missed")) == tips.map(tip => tip.replace(",", ""))
  }
}

fn expect_pick_by_letter(tab: BrowserTab, contents: Contents) {
  // With no pause, clicks on two neighbors would be a double click, which zooms the diagram.
  wait(1s)
  tab.click(css(".diagram [data-bag={contents.name}] .sack text"))
  expect tab.has_text(css(".waybill h3"), contents.label)
}

test "a lost bag and a delivered one that end at the same point both show, and so does the cross" {
  set_time_limit(120s)
  tab = open_idle_close(7, :quill)
  expect read_off(tab, "[data-bag=banknotes] .miss", "transform") == ["Highfell 9:10"]
  cross = tab.bounding_box(css(".diagram [data-bag=banknotes] .miss"))
  lost = tab.bounding_box(css(".diagram [data-bag=banknotes] .sack"))
  delivered = tab.bounding_box(css(".diagram [data-bag=love_letters] .sack"))
  expect not lost.overlaps(delivered)
  expect not cross.overlaps(lost) and not cross.overlaps(delivered)
  expect_pick_by_letter(tab, :banknotes)
  expect_pick_by_letter(tab, :love_letters)

  // Other traces run through the cross, and a click only reaches it if it's on top of them.
  wait(1s)
  tab.click(css(".diagram [data-bag=banknotes] .cross"))
  expect tab.has_text(css(".waybill h3"), "Banknotes")
  tab.hover(css(".diagram [data-bag=serum] .token"))
  expect tab.attribute(css(".trace.hovered"), "data-bag") == "serum"
}

// How many pairs of bags end at one station, within two ticks of each other.
fn near_ends(game: Game) -> Int {
  ends = game.board.ids().filter_map(id => traces.travelled(game, id).last())
  ends.sum(end => ends.count(other => other.at == end.at and (other.time - end.time).abs() <= 2))
}

test "at the most crowded closes, no bag lies on another or on a cross, and a letter picks its bag" {
  set_time_limit(300s)
  games = careless.most_crowded(100, 1, near_ends)
  tab = open_game()
  for (day, game) in games[..4] {
    resume_game(tab, day, game.moves)
    sacks = tab.bounding_boxes(css(".diagram .sack"))
    letters = tab.bounding_boxes(css(".diagram .sack text"))
    crosses = tab.bounding_boxes(css(".diagram .miss"))
    expect letters.map(letter => sacks.count(sack => sack.overlaps(letter))) == List.filled(16, 1)
    expect crosses.filter(cross => sacks.any(sack => sack.overlaps(cross))) == []
    for contents in Contents.all { expect_pick_by_letter(tab, contents) }
  }
}
