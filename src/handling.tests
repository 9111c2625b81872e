import ./records { Hold, Name, Roll }
import ./samples { march, on_schedule, ruling }
import ./timeline { Timeline }
import ./blame

fn made(kind: MoveKind, day: Int, delay: Name? = none) -> Move {
  Move { id: "{kind.name} {day}", date: march(day), kind, delay }
}

// The line rolls the container from the 10th to the 17th, and customs holds it meanwhile.
fn priced(moves: [Move], hold_cause: blame.Cause? = :shipper) -> Text {
  var given = on_schedule()
  edit visit = given.visits[0]
  visit.left = march(17)
  visit.rolls = [Roll { id: "R", date: march(10), to: "B" }]
  visit.holds = [Hold { id: "H", placed: march(9), released: march(10) }]
  given.rulings = [ruling("R", :line)]
  if hold_cause is some(cause) { given.rulings.push(ruling("H", cause)) }

  checked = Yard(given)
  stay = Timeline(checked, checked.records.visits[0]).stay(checked)
  words = price_moves(moves, stay, checked.records.tariffs[0], checked).map(each_move => {
    payer = if each_move.outcome is :charged(party) { party.name } else { "waived" }
    "{payer} {each_move.price}"
  })

  words.join(", ")
}

test "the shipper pays to receive and load once, even on an extra day" {
  expect priced([made(:load, 17), made(:receive, 3)]) == "shipper 50.00, shipper 120.00"
}

test "a second load is extra, whether or not the first names the roll" {
  expect priced([made(:load, 10), made(:load, 17)]) == "shipper 120.00, line 120.00"
  expect priced([made(:load, 10, "R"), made(:load, 17)]) == "line 120.00, shipper 120.00"
}

test "a move that names no delay goes with its day" {
  expect priced([made(:shift, 10), made(:shift, 11)]) == "shipper 35.00, line 35.00"
}

test "a move that names a delay goes to its cause, on any day" {
  expect priced([made(:shift, 9, "R"), made(:inspect, 12, "H")]) == "line 35.00, shipper 90.00"
  expect priced([made(:inspect, 9, "H")], :nobody) == "waived 90.00"
  expect priced([made(:inspect, 9, "H")], none) fails Unruled { delay: "H" }
}
