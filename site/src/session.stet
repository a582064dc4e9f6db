// The game that's being played, and the moves that change it.
import storage
import ./day_plan { DayPlan }
import ./days { Day }
import ./forecast { Forecast }
import ./game { Game }
import ./last_post
import ./moves { Job, Move }
import ./picking
import ./playback
import ./rehearsal { Rehearsal }
import ./rival { Rival }
import ./save { Saved }
import ./selection

pub live saved = storage.slot("game", Saved {}, on.outside_change: load())

pub live day = @saved.value.day
pub live opponent = @saved.value.opponent
pub var game = @saved.value.resume()

pub live selection = selection.new(@game)
pub live playback = playback.new(@game.board.now)

// What the trains will do, and how the day will end, if nobody does another job.
pub live outlook = Forecast(@game.board)
pub live unaided = Rehearsal(@game.board, @game.mover(), [])

// It comes from the save alone, so a reload or a turn that's taken back shows the same one.
pub live plan = plan_in(@game)

// The other side's plan, as it will be if the mover waits.
pub live next_plan = plan_in(after_wait())

pub live can_close = last_post.can_close(@plan, @opponent)

// How the page came to this turn.
type Cause = unreadable_save | load | move

// The slot's own flag won't do after the start, since picking a journey clears it, and a move that
// can't be saved may not.
var cause: Cause = if @saved.is_unreadable { :unreadable_save } else { :load }
pub live has_lost_save = @cause == :unreadable_save

// The plan's losses are only news straight after a move.
pub live lost: List<Int> = if @cause == :move { @plan.lost } else { [] }

fn plan_in(position: Game) -> DayPlan {
  DayPlan(position, last: @saved.value.last_plan(position), picks: picking.in_force)
}

fn after_wait() -> Game {
  var next = copy @game
  _ = next.play(:wait)
  next
}

// Every change to the game ends here. After a move, the trains run on and the bag stays selected.
fn begin_turn(after: Cause) {
  @cause = after
  if after != :move {
    @playback.skip_to_now()
    @selection.move_to(none)
  }

  @selection.begin_turn()
}

fn load() {
  @game = @saved.value.resume()
  begin_turn(:load)
}

pub fn start(new_day: Day, against: Rival) {
  @saved.set(Saved { day: new_day, opponent: against })
  @selection.select(none)
  load()
}

pub fn play(move: Move) {
  var record = picking.with_lapses()
  record.handovers[@game.moves.size] = @plan.handover()
  if not @game.play(move) { return }
  @opponent.answer(edit @game)
  @saved.set(Saved { ..record, moves: @game.moves, is_closed: false })
  begin_turn(:move)
}

// A job's button gives way to the next job's, so the second half of a double click is ignored.
pub fn work(id: Int, job: Job, click: PointerEvent) {
  if click.click_count > 1 { return }
  @selection.move_to(id)
  play(:work(id, job))
}

pub fn follow_plan(click: PointerEvent) {
  if click.click_count > 1 { return }
  move = @plan.move_now()
  if move is :work(id, _) { @selection.move_to(id) }
  play(move)
}

// A computer rival's answer is taken back along with the player's move.
pub fn take_back() {
  kept = @game.moves.size - if @opponent == :friend { 1 } else { 2 }
  if kept < 0 { return }
  var record = picking.without_lapses_after(kept)
  record.handovers.retain((index, _) => index < kept)
  @saved.set(Saved { ..record, moves: @game.moves[..kept], is_closed: false })
  load()
}

// The result is loaded from the save, so it's just what a reload would show. The button can come
// between the two halves of a double click, so the second is ignored.
pub fn close_day(click: PointerEvent) {
  if click.click_count > 1 { return }
  closed = last_post.close_day(@game, @opponent)
  @saved.set(Saved { ..@saved.value, moves: closed.moves, is_closed: true })
  load()
}
