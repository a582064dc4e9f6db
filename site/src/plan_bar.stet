// The top of the day plan, which is always on the desk: this turn's job, the total, and any loss.
import ./session
import ./sides
import ./words

pub view PlanBar() {
  live board = session.game.board
  live mover = session.game.mover()
  live booked = session.plan.standings.count((id, _) => session.plan.is_booked(id))
  live free = session.plan.day.turns.count(move => move is :wait)

  <div class="plan-bar of-{@mover.name}">
    <button class="follow" on.click={session.follow_plan(event)}>
      <b>"Follow the plan "</b>
      <span>
        match session.plan.move_now() {
          :work(id, job) => "{words.full_order(@board, id, job)}"
          :wait => "Wait, since this turn is free"
        }
      </span>
    </button>
    <p class="total">
      <b>"Total {session.plan.total()} "</b>
      <small>"if {sides.name(@mover.other())} only waits"</small>
    </p>
    <div class="foot">
      // The notice takes the summary's place, so that the buttons below don't move when it comes.
      <p class="summary" role="status">
        if session.lost.is_empty() {
          "{@booked} booked · {session.plan.standings.size - @booked} left out · {words.turns(@free)} free"
        } else {
          <b class="lost">"No longer booked: {words.bag_names(@board, session.lost)}"</b>
        }
      </p>
      if session.can_close {
        <button class="small close-day" on.click={session.close_day(event)}>"Close the day"</button>
      }
    </div>
  </div>
}
