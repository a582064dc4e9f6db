// What the player is looking at.
import ./game { Game }
import ./journey { Journey }
import ./mail { Side }

pub helper new(game: Game) {
  pub var bag: Int? = game.oldest_open(game.mover())

  // Whether the desk is open at the day plan. The drawings then show the bag's booked route.
  pub var shows_plan = false

  // The journeys of the other side's bags that the mover has pressed on this turn, only to see
  // them.
  pub var previews = Map<Int, Journey>()

  // Once the day is over, selecting a bag again lets it go, so that the whole diagram shows.
  pub fn select(id: Int?) {
    @shows_plan = false
    @bag = if game.is_over() and @bag == id { none } else { id }
  }

  // This leaves the day plan open, if it is.
  pub fn move_to(id: Int?) { @bag = id }

  pub fn look_at(side: Side) {
    @shows_plan = false
    @bag = game.oldest_open(side) else game.board.bags_of(side).first()
  }

  pub fn look_at_plan() {
    @shows_plan = true
    turn_to_mover()
  }

  pub fn preview(id: Int, journey: Journey) { @previews[id] = journey }

  pub fn begin_turn() {
    @previews.clear()
    turn_to_mover()
  }

  // The desk goes back to the mover's own bags, and stays on the selected one if that's still open.
  fn turn_to_mover() {
    if @bag is some(id) and game.is_open(id) and game.is_movers(id) { return }
    @bag = game.oldest_open(game.mover())
  }
}
