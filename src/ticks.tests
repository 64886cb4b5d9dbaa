// Plays ticks straight on a flight, with no keys and no screen, so the bird goes on as it was.
//
// To have the bird flown meanwhile, use a Pilot. To let time pass on a screen, use a Player.
import ./flight { Flight }

// Any ticks after the flight's end do nothing.
pub fn tick_for(edit flight: Flight, ticks: Int) {
  for _ in 0..ticks { flight.tick() }
}

// Plays on to this tick since takeoff, which the flight has to reach.
pub fn tick_until(edit flight: Flight, tick: Int) {
  tick_for(edit flight, tick - flight.sky.tick)
  expect flight.sky.tick == tick
}

pub fn tick_to_end(edit flight: Flight) {
  while flight.outcome is none { flight.tick() }
}
