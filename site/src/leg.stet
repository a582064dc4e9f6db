// One part of a bag's way across the railway.
import ./railway { Station, Train }

// One ride on a train, or on a cart if `train` is none. The bag has to be hung or carted by the
// turn `begins`, which for a ride is the tick before the train passes.
pub data Leg { from: Station, to: Station, begins: Int, arrives: Int, train: Train? }

pub fn Leg.departs(self) -> Int {
  if @train is none { @begins } else { @begins + 1 }
}
