// The game that's being played, and what the player is looking at.
import storage
import ./day_plan { DayPlan }
import ./days { Day }
import ./forecast { Forecast }
import ./game { Game }
import ./journey { Journey }
import ./last_post
import ./mail { Side }
import ./moves { Job, Move }
import ./picking
import ./rival { Rival }
import ./save { Saved }

const ticks_a_second = 1.1

pub live saved = storage.slot("game", Saved {}, on.outside_change: load())

pub live day = @saved.value.day
pub live opponent = @saved.value.opponent
pub var game = @saved.value.resume()
pub var selected: Int? = @game.oldest_open(@game.mover())

pub live outlook = Forecast(@game.board)

// It comes from the save alone, so a reload or a turn that's taken back shows the same one.
pub live plan = plan_in(@game)

// The other side's plan, as it will be if the mover waits.
pub live next_plan = plan_in(after_wait())

// The journeys of the other side's bags that the mover has pressed on this turn, only to see them.
pub var previews = Map<Int, Journey>()

pub live can_close = last_post.can_close(@plan, @opponent)

// Whether the desk is open at the day plan. The drawings then show the selected bag's booked route.
pub var shows_plan = false

// The plan's losses are only news straight after a move.
var has_just_moved = false
pub live lost: List<Int> = if @has_just_moved { @plan.lost } else { [] }

// The slot's own flag won't do, since picking a journey clears it, and a move that can't be saved
// may not.
pub var has_lost_save = @saved.is_unreadable

// The map runs smoothly up to the game's time, or to an earlier one if a finished day is wound
// back.
var wound_to: Int? = none
pub live wanted_time = @wound_to else @game.board.now
pub var shown_time = F64(@game.board.now)

fn plan_in(position: Game) -> DayPlan {
  DayPlan(position, last: @saved.value.last_plan(position), picks: picking.in_force)
}

fn after_wait() -> Game {
  var next = copy @game
  _ = next.play(:wait)
  next
}

pub fn is_movers(id: Int) -> Bool { @game.board.bags[id].owner() == @game.mover() }

fn load() {
  watch.stop()
  @wound_to = none
  @has_lost_save = false
  @has_just_moved = false
  @previews.clear()
  @game = @saved.value.resume()
  @selected = @game.oldest_open(@game.mover())
  @shown_time = F64(@game.board.now)
}

pub fn start(new_day: Day, against: Rival) {
  @saved.set(Saved { day: new_day, opponent: against })
  @shows_plan = false
  load()
}

pub fn take_back() {
  kept = @game.moves.size - if @opponent == :friend { 1 } else { 2 }
  if kept < 0 { return }
  var record = picking.without_lapses_after(kept)
  record.handovers.retain((index, _) => index < kept)
  @saved.set(Saved { ..record, moves: @game.moves[..kept], is_closed: false })
  load()
}

pub fn is_you(side: Side) -> Bool { side == :red and @opponent != :friend }

pub fn name(side: Side) -> Text {
  if @opponent == :friend {
    return if side == :red { "Red" } else { "Blue" }
  }

  if side == :red { "You" } else { @opponent.label }
}

pub fn whose(side: Side) -> Text {
  if is_you(side) { "Your" } else { "{name(side)}'s" }
}

// Once the day is over, picking a bag again lets it go, so that the whole diagram shows.
pub fn select(id: Int?) {
  @shows_plan = false
  @selected = if @game.is_over() and @selected == id { none } else { id }
}

pub fn select_line(id: Int) { @selected = id }

pub fn look_at_plan() {
  @shows_plan = true
  turn_to_mover()
}

pub fn look_at(side: Side) {
  @shows_plan = false
  @selected = @game.oldest_open(side) else @game.board.bags_of(side).first()
}

pub fn preview(id: Int, journey: Journey) { @previews[id] = journey }

// A job's button gives way to the next job's, so the second half of a double click is ignored.
pub fn work(id: Int, job: Job, click: PointerEvent) {
  if click.click_count > 1 { return }
  @selected = id
  play(:work(id, job))
}

pub fn follow_plan(click: PointerEvent) {
  if click.click_count > 1 { return }
  move = @plan.move_now()
  if move is :work(id, _) { @selected = id }
  play(move)
}

pub fn play(move: Move) {
  var record = picking.with_lapses()
  record.handovers[@game.moves.size] = @plan.handover()
  if not @game.play(move) { return }
  @has_lost_save = false
  @has_just_moved = true
  @previews.clear()
  @opponent.answer(edit @game)
  @saved.set(Saved { ..record, moves: @game.moves, is_closed: false })
  turn_to_mover()
}

// The result is loaded from the save, so it's just what a reload would show. The button can come
// between the two halves of a double click, so the second is ignored.
pub fn close_day(click: PointerEvent) {
  if click.click_count > 1 { return }
  closed = last_post.close_day(@game, @opponent)
  @saved.set(Saved { ..@saved.value, moves: closed.moves, is_closed: true })
  load()
}

// The desk goes back to the mover's own bags, and stays on the selected one if that's still open.
fn turn_to_mover() {
  if @selected is some(id) and @game.is_open(id) and is_movers(id) { return }
  @selected = @game.oldest_open(@game.mover())
}

pub fn wind_to(time: Int) {
  watch.stop()
  @wound_to = time
  @shown_time = F64(time)
}

pub action watch() {
  skip if running

  if @wanted_time == @game.board.now { (@wound_to, @shown_time) = (0, 0.0) }
  while @wanted_time < @game.board.now {
    @wound_to = @wanted_time + 1
    await sleep(800ms)
  }
}

task run_trains {
  run while @shown_time != F64(@wanted_time)

  is_still = Window.matches_media("(prefers-reduced-motion: reduce)")
  var last_frame = await Window.next_frame()
  loop {
    frame = await Window.next_frame()
    goal = F64(@wanted_time)

    // The map hurries when it has fallen several ticks behind.
    speed = ticks_a_second * max(1.0, goal - @shown_time)
    step = speed * (frame - last_frame) / 1000.0
    @shown_time = if is_still { goal } else { min(goal, @shown_time + step) }
    last_frame = frame
  }
}
