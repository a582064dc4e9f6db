// What the page calls the two sides.
import ./mail { Side }
import ./session

pub fn is_you(side: Side) -> Bool { side == :red and session.opponent != :friend }

pub fn name(side: Side) -> Text {
  if session.opponent == :friend {
    return if side == :red { "Red" } else { "Blue" }
  }

  if side == :red { "You" } else { session.opponent.label }
}

pub fn whose(side: Side) -> Text {
  if is_you(side) { "Your" } else { "{name(side)}'s" }
}
