import ./records { Hold, Records, Roll }
import ./samples { change, march, on_schedule, ruling }

fn leaving_on(day: Int) -> Records {
  var late = on_schedule()
  late.visits[0].left = march(day)
  late
}

fn roll(id: Name, day: Int, to: Name?) -> Roll { Roll { id, date: march(day), to } }

// Lists the visit's delays, with a star on those that protect the shipper. If there are no rulings,
// the line is blamed for everything.
fn delays_in(take given: Records) -> Text {
  if given.rulings.is_empty() {
    given.rulings = given.sailings.flat_map(
      sailing => sailing.changes.map(c => ruling(c.id, :line))
    )
      + given.visits[0].rolls.map(roll => ruling(roll.id, :line))
      + given.visits[0].holds.map(hold => ruling(hold.id, :line))
  }

  checked = Yard(given)
  start = march(0).day_number()
  stay = Timeline(checked, checked.records.visits[0]).stay(checked)
  stay.delays
    .map(
      d => "{d.id} {d.first - start}-{d.last - start}{if d.protects_shipper { "*" } else { "" }}"
    )
    .join(", ")
}

test "each change and roll gets the days that it added" {
  var given = leaving_on(19)
  given.sailings[0].changes = [change("A late", 9, 12)]
  given.sailings[1].changes = [change("B late", 14, 19)]
  given.visits[0].rolls = [roll("R", 12, "B")]
  expect delays_in(given) == "A late 11-12*, R 13-17*, B late 18-19*"
}

test "a ship that makes up time gives the days back, in whatever order its changes are listed" {
  var given = leaving_on(18)
  given.sailings[0].changes = [
    change("third", 9, 18),
    change("first", 5, 20),
    change("second", 7, 15),
  ]
  expect delays_in(given) == "first 11-15*, third 16-18*"
}

test "a change isn't a delay if it was known beforehand, or came after a roll off a punctual ship" {
  var given = leaving_on(19)
  given.visits[0].booked = march(2)
  given.sailings[0].changes = [change("before booking", 1, 12), change("after roll", 10, 25)]
  given.sailings[1].changes = [change("before roll", 8, 19)]
  given.visits[0].rolls = [roll("R", 9, "B")]
  expect delays_in(given) == "R 13-19*"
}

test "a change after the roll counts if the departure that it replaces was before the roll" {
  (first_departs, expected) =
    each((14, "first 11-14*, second 15-20*, R 21-24*"), (15, "first 11-15*, R 16-24*"))
  var given = leaving_on(24)
  given.sailings[0].changes = [
    change("third", 27, 28),
    change("second", each(16, 26), 20),
    change("first", each(9, 15), first_departs),
  ]
  given.visits[0].rolls = [roll("R", 15, "C")]
  expect delays_in(given) == expected
}

test "that change needs a ruling, and its cutoff counts" {
  var given = leaving_on(24)
  given.sailings[0].changes = [change("late", 16, 20)]
  given.visits[0].ready = march(12)
  given.visits[0].rolls = [roll("R", 15, "C")]
  given.rulings = [ruling("R", :shipper)]
  expect delays_in(given) fails Unruled { delay: "late" }

  given.rulings.push(ruling("late", :line))
  expect delays_in(given) == "late 11-20*, R 21-24"
}

test "a shipper that goes back to the overdue ship doesn't pay for a delay that it wasn't told of" {
  var given = leaving_on(25)
  given.sailings[0].changes = [change("late", 20, 25)]
  given.visits[0].rolls = [roll("R", 15, "B"), roll("back", 17, "A")]
  given.rulings = [ruling("late", :line), ruling("R", :shipper), ruling("back", :shipper)]
  expect delays_in(given) == "late 11-17*, late 18-25*"
}

test "a roll with no new sailing lasts until the container is given one" {
  var given = on_schedule()
  given.visits[0].left = none
  given.visits[0].rolls = [roll("R", 10, none), roll("again", 11, none)]
  expect delays_in(given) == "R 11-31*"

  given.visits[0].left = march(24)
  given.visits[0].rolls.push(roll("rebooked", 20, "C"))
  expect delays_in(given) == "R 11-24*"
}

test "ready on time means in the yard, with its papers and no hold of its own, at the cutoff" {
  (gate_in, papers, released, is_ready) =
    each((8, 8, 8, true), (9, 8, 8, false), (8, 9, 8, false), (8, 8, 9, false))
  var given = leaving_on(17)
  given.visits[0].gate_in = march(gate_in)
  given.visits[0].ready = march(papers)
  given.visits[0].holds = [Hold { id: "H", placed: march(8), released: march(released) }]
  given.visits[0].rolls = [roll("R", 10, "B")]
  given.rulings = [ruling("R", :line), ruling("H", :shipper)]
  expect delays_in(given) == if is_ready { "R 11-17*" } else { "R 11-17" }
}

test "somebody else's hold excuses no late gate-in, late papers or hold of the shipper's own" {
  (gate_in, papers, own_released, is_ready) =
    each((8, 8, 8, true), (9, 8, 8, false), (8, 9, 8, false), (8, 8, 9, false))
  var given = leaving_on(17)
  given.visits[0].gate_in = march(gate_in)
  given.visits[0].ready = march(papers)
  given.visits[0].holds = [
    Hold { id: "H", placed: march(7), released: march(12) },
    Hold { id: "own", placed: march(8), released: march(own_released) },
  ]
  given.visits[0].rolls = [roll("R", 10, "B")]
  given.rulings = [ruling("R", :line), ruling("H", :line), ruling("own", :shipper)]
  expect delays_in(given) == if is_ready { "R 11-17*, H 11-12" } else { "R 11-17, H 11-12" }
}

test "a cutoff that's brought forward doesn't make a shipper late" {
  var given = leaving_on(17)
  given.visits[0].ready = march(8)
  given.sailings[0].changes = [change("early", 4, 7)]
  given.visits[0].rolls = [roll("R", 7, "B")]
  expect delays_in(given) == "R 8-17*"
}

test "a shipper that missed one ship can be on time for the next" {
  var given = leaving_on(19)
  given.visits[0].holds = [Hold { id: "H", placed: march(7), released: march(12) }]
  given.visits[0].rolls = [roll("R", 10, "B")]
  given.sailings[1].changes = [change("B late", 14, 19)]
  given.rulings = [ruling("R", :line), ruling("B late", :line), ruling("H", :shipper)]
  expect delays_in(given) == "R 11-17, B late 18-19*, H 11-12"
}

test "only a delay with extra days needs a ruling, and a shipper's own roll doesn't protect it" {
  var given = leaving_on(17)
  given.visits[0].holds = [Hold { id: "H", placed: march(4), released: march(10) }]
  given.visits[0].rolls = [roll("R", 10, "B")]
  given.rulings = [ruling("H", :shipper)]
  expect delays_in(given) fails Unruled { delay: "R" }

  given.visits[0].holds[0].released = march(5)
  given.rulings = [ruling("R", :shipper)]
  expect delays_in(given) == "R 11-17"
}

test "a change on the day of a roll is a delay of its own, on the old ship and on the new" {
  var given = leaving_on(19)
  given.sailings[0].changes = [change("A late", 10, 12)]
  given.sailings[1].changes = [change("B late", 10, 19)]
  given.visits[0].rolls = [roll("R", 10, "B")]
  expect delays_in(given) == "A late 11-12*, R 13-17*, B late 18-19*"
}

test "rolls count in order of date, however they're listed" {
  var given = leaving_on(24)
  given.visits[0].rolls = [roll("second", 17, "C"), roll("first", 10, "B")]
  expect delays_in(given) == "first 11-17*, second 18-24*"
}

test "a container that was ready stays so, though it's held over the next ship's cutoff" {
  var given = leaving_on(19)
  given.visits[0].holds = [Hold { id: "H", placed: march(14), released: march(18) }]
  given.visits[0].rolls = [roll("R", 10, "B")]
  given.sailings[1].changes = [change("B late", 14, 19)]
  given.rulings = [ruling("R", :line), ruling("B late", :line), ruling("H", :shipper)]
  expect delays_in(given) == "R 11-17*, B late 18-19*, H 14-18"
}

test "a cutoff that was put back counts, whether that was before the booking or after" {
  var given = leaving_on(17)
  given.visits[0].booked = march(each(2, 6))
  given.visits[0].ready = march(10)
  given.sailings[0].changes = [change("late", 5, 12)]
  given.visits[0].rolls = [roll("R", 12, "B")]
  expect delays_in(given).ends_with("R 13-17*")
}

test "a cutoff after it left has to be announced by that day, and is judged at the end of it" {
  (announced, cutoff, papers, is_ready) =
    each((14, 18, 14, true), (14, 18, 15, false), (15, 18, 14, false), (15, 14, 14, true))
  var given = leaving_on(14)
  given.visits[0].ready = march(papers)
  given.sailings[0].changes = [change("late", announced, cutoff + 2)]
  expect delays_in(given) == if is_ready { "late 11-14*" } else { "late 11-14" }
}

test "a change that counts as announced on the day of a roll does so for its cutoff too" {
  var given = leaving_on(17)
  given.visits[0].ready = march(12)
  given.sailings[0].changes = [change("late", each(15, 18), 25)]
  given.visits[0].rolls = [roll("R", 15, "B")]
  given.rulings = [ruling("late", :line), ruling("R", :shipper)]
  expect delays_in(given) == "late 11-17*"
}

test "a change can't give back the days before it was announced" {
  var given = leaving_on(17)
  given.sailings[0].changes = [change("mistaken", 8, 2), change("corrected", 9, 17)]
  expect delays_in(given) == "corrected 9-17*"
}
