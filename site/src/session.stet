// The game that's being played, and what the player is looking at.
import ./days { Day }
import ./game { Game }
import ./mail { Side }
import ./moves { Move }
import ./rival { Rival }

const ticks_a_second = 1.1

pub var day: Day = 1
pub var opponent = Rival.pennifold
pub var game = Game(days.deal(1))
pub var selected: Int? = none

// The time on the map, which runs smoothly up to the game's.
pub var shown_time = 0.0

pub fn name(side: Side) -> Text {
  match (side, @opponent) {
    (:red, :friend) => "Red"
    (:blue, :friend) => "Blue"
    (:red, _) => "You"
    (:blue, _) => @opponent.label
  }
}

pub fn select(id: Int?) { @selected = id }

// The rival answers at once, so the game is never left waiting on it.
pub fn play(move: Move) {
  if not @game.play(move) { return }
  if @opponent.choose(@game.board, :blue) is some(answer) and not @game.play(answer) {
    panic("a rival only chooses legal moves")
  }
}

task run_trains {
  run while @shown_time != F64(@game.board.now)

  if Window.matches_media("(prefers-reduced-motion: reduce)") { @shown_time = F64(@game.board.now) }
  var last_frame = await Window.next_frame()
  loop {
    frame = await Window.next_frame()
    goal = F64(@game.board.now)

    // The map hurries when it has fallen several ticks behind.
    speed = ticks_a_second * max(1.0, goal - @shown_time)
    @shown_time = min(goal, @shown_time + speed * (frame - last_frame) / 1000.0)
    last_frame = frame
  }
}
