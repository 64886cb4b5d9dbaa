// How hard the crossing is, for pilots that fly in different ways.
import ./brain { Side }
import ./flight { Flight }
import ./logbook
import ./pilot { Pilot }
import ./weather { Seed }

fn crossings(pilot: Pilot) -> Int {
  seeds = List.filled_by(20, seed => Seed(seed))
  seeds.count(seed => pilot.fly(seed).outcome == :crossed)
}

test "the ocean can be crossed, and circling, napping and dodging each pay" {
  set_time_limit(120s)
  careful = crossings(Pilot {})
  expect careful >= 8
  expect crossings(Pilot { circles: false }) == 0
  expect crossings(Pilot { circles: false, flaps: true }) < careful / 2
  expect crossings(Pilot { naps: false }) < careful
  expect crossings(Pilot { dodges: false }) < careful
}

// How a pilot does on oceans 100 to 299. `marks` has an x for each that it crosses.
data Record { marks: Text = "", forced_naps: Int = 0 }

fn record_of(pilot: Pilot) -> Record {
  var record = Record {}
  for seed in 100..300 {
    flight = pilot.fly(Seed(seed))
    record.marks.add(if flight.outcome == :crossed { "x" } else { "." })
    for side in Side.all {
      record.forced_naps += logbook.naps(flight.log, side).count(nap => nap.is_forced)
    }
  }

  record
}

test "choosing when to sleep deeply crosses these 100 oceans, and beats swapping or never napping" {
  set_time_limit(300s)
  careful = record_of(Pilot {})
  expect careful.marks.count("x") >= 80
  expect careful.forced_naps < record_of(Pilot { sleeps_deeply: false }).forced_naps
  expect careful.marks.count("x") > record_of(Pilot { naps: false }).marks.count("x")
  expect careful.marks
    == "...x...xx...x.x.xx..x......x.xx.xxx.x..xx...xxx..x"
      + "x...x..xxx..x...xx.xxxxx.x.xxxxx..xxx.xx.x.xxxx..x"
      + "...xx........x.xxx..x..xx........x..xxxxxx.xx...x."
      + ".xxxx..x.xx..xxx....xxxx..xx.x.x.xx..xxxx.xxx.xx.x"
}

// Flaps for 1.2 seconds and closes both eyes for 1.2, by turns, and never circles.
fn flap_and_sleep(seed: Seed, steers: Bool) -> Flight {
  var flight = Flight.new(seed)
  while flight.outcome is none and flight.sky.tick < 6000 {
    wants_sleep = flight.sky.tick / 12 % 2 == 1
    if wants_sleep != flight.brain.is_fully_asleep() { flight.obey(:toggle_both_eyes) }
    if steers { Pilot { naps: false, circles: false }.act(edit flight) }
    flight.obey(:flap)
    flight.tick()
  }

  flight
}

test "flapping and sleeping by turns ends in the sea" {
  expect flap_and_sleep(each(3, 4, 5, 8, 10), steers: false).outcome == :ditched
}

test "flapping and sleeping by turns crosses at most 5 of 200 oceans, even with steering" {
  set_time_limit(120s)
  seeds = List.filled_by(200, index => Seed(100 + index))
  expect seeds.count(seed => flap_and_sleep(seed, steers: true).outcome == :crossed) <= 5
}
