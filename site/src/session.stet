// The game that's being played, and what the player is looking at.
import ./days { Day }
import ./game { Game }
import ./mail { Side }
import ./moves { Job, Move }
import ./rival { Rival }

const ticks_a_second = 1.1

pub var day: Day = 1
pub var opponent = Rival.pennifold
pub var game = Game(days.deal(1))
pub var selected: Int? = 0

// The time on the map, which runs smoothly up to the game's.
pub var shown_time = 0.0

pub fn name(side: Side) -> Text {
  match (side, @opponent) {
    (:red, :friend) => "Red"
    (:blue, :friend) => "Blue"
    (:red, _) => "You"
    (:blue, _) => @opponent.label
  }
}

pub fn whose(side: Side) -> Text {
  if side == :red and @opponent != :friend { "Your" } else { "{name(side)}'s" }
}

pub fn select(id: Int?) { @selected = id }

// Selects the side's oldest bag that's still open.
pub fn look_at(side: Side) {
  board = @game.board
  @selected = board.bags_of(side).min_by(id => (not @game.is_open(id), board.bags[id].mail.posted))
}

// A job's button gives way to the next job's, so the second half of a double click is ignored.
pub fn work(id: Int, job: Job, click: PointerEvent) {
  if click.click_count > 1 { return }
  @selected = id
  play(:work(id, job))
}

// The rival answers at once, so the game is never left waiting on it.
pub fn play(move: Move) {
  if not @game.play(move) { return }
  if @opponent.choose(@game.board, :blue) is some(answer) and not @game.play(answer) {
    panic("a rival only chooses legal moves")
  }

  turn_to_mover()
}

// The desk goes back to the mover's own bags, and stays on the selected one if that's still open.
fn turn_to_mover() {
  mover = @game.mover()
  if @selected is some(id) and @game.is_open(id) and @game.board.bags[id].owner() == mover {
    return
  }

  look_at(mover)
}

task run_trains {
  run while @shown_time != F64(@game.board.now)

  is_still = Window.matches_media("(prefers-reduced-motion: reduce)")
  var last_frame = await Window.next_frame()
  loop {
    frame = await Window.next_frame()
    goal = F64(@game.board.now)

    // The map hurries when it has fallen several ticks behind.
    speed = ticks_a_second * max(1.0, goal - @shown_time)
    step = speed * (frame - last_frame) / 1000.0
    @shown_time = if is_still { goal } else { min(goal, @shown_time + step) }
    last_frame = frame
  }
}
