// The records that the tests of several commands share. They all have the example's tariff.
import ./documents { Line }
import ./records { Hold, Name, Records, Roll, SailingChange, Visit }
import ./samples { change, march, on_schedule, ruling, storage_day }
import ./tariff { Tier }

// It's in the yard with its papers on the 6th. It has three free days, three at 10, three at 20,
// and the rest at 40.
pub fn ready_on_the_6th() -> Records {
  var given = on_schedule()
  given.tariffs[0].free_days = 3
  given.tariffs[0].scale = [
    Tier { from_day: 1, rate: 10 },
    Tier { from_day: 4, rate: 20 },
    Tier { from_day: 7, rate: 40 },
  ]
  given.visits[0].gate_in = march(6)
  given.visits[0].ready = march(6)
  given
}

// The lines for these days of a stay that began on the 6th, at the example's rates.
pub fn storage_days(first: Int, last: Int) -> List<Line> {
  tariff = ready_on_the_6th().tariffs[0]
  List.filled_by(last - first + 1, at => storage_day(first + at, tariff.daily_rate(first + at - 5)))
}

// Adds Zed Rice's visit V2, which is like V1 but for its rolls and holds.
pub fn add_second_visit(edit given: Records, take rolls: List<Roll>, take holds: List<Hold> = []) {
  given.visits.push(Visit {
    ..given.visits[0],
    id: "V2",
    container: "TGHU7654321",
    shipper: "Zed Rice",
    rolls,
    holds,
  })
}

// A change to the first ship's departure, which leaves its cutoff on the 8th.
pub fn slip(id: Name, announced: Int, departs: Int) -> SailingChange {
  SailingChange { ..change(id, announced, departs), cutoff: march(8) }
}

// The ship is four days late, which is the line's fault.
pub fn behind_late_ship(as_of: Int) -> Records {
  var given = Records { ..ready_on_the_6th(), as_of: march(as_of) }
  given.sailings[0].changes = [slip("late", 9, 14)]
  given.visits[0].left = march(14)
  given.rulings = [ruling("late", :line)]
  given
}

// It's rolled from the 10th to the 17th, and there's no ruling yet.
pub fn rolled_a_week(as_of: Int) -> Records {
  var given = Records { ..ready_on_the_6th(), as_of: march(as_of) }
  given.visits[0].rolls = [Roll { id: "R", date: march(10), to: "B" }]
  given.visits[0].left = march(17)
  given
}

// The hold H covers the cutoff on the 8th, and has no ruling yet. Then the ship is a week late.
pub fn held_over_cutoff() -> Records {
  var given = ready_on_the_6th()
  given.sailings[0].changes = [slip("late", 9, 17)]
  given.visits[0].holds = [Hold { id: "H", placed: march(8), released: march(9) }]
  given.visits[0].left = march(17)
  given.rulings = [ruling("late", :line)]
  given
}

// After that, the shipper asks for the next week's ship.
pub fn held_then_own_roll() -> Records {
  var given = held_over_cutoff()
  given.visits[0].rolls = [Roll { id: "R", date: march(17), to: "C" }]
  given.visits[0].left = march(24)
  given.rulings.push(ruling("R", :shipper))
  given
}

// It's held for its shipper's fault from the 7th, and taken back on the 14th.
pub fn taken_back(take changes: List<SailingChange>) -> Records {
  var given = ready_on_the_6th()
  given.sailings[0].changes = changes
  given.visits[0].left = march(14)
  given.visits[0].holds = [Hold { id: "H1", placed: march(7), released: march(14) }]
  given.rulings = [ruling("late", :line), ruling("H1", :shipper)]
  given
}

// V2 left on time, V1 was behind the late ship, and V3's roll has no ruling.
pub fn three_shippers() -> Records {
  var given = behind_late_ship(31)
  given.rulings[0].date = march(28)
  bolt = Visit {
    ..given.visits[0],
    id: "V2",
    container: "TGHU7654320",
    shipper: "Bolt Tools",
    sailing: "B",
    booked: march(5),
    gate_in: march(12),
    ready: march(12),
    left: march(17),
  }

  cedar = Visit {
    ..bolt,
    id: "V3",
    container: "CMAU1112223",
    shipper: "Cedar Mills",
    gate_in: march(13),
    ready: march(13),
    left: march(24),
    rolls: [Roll { id: "roll-3", date: march(16), to: "C" }],
  }

  Records { ..given, visits: [bolt, given.visits[0], cedar] }
}
