import ./records { Hold, Move, Roll, Ruling }
import ./samples { change, march, on_schedule, ruling }

fn check_after(alter: fn(edit Records)) {
  var altered = on_schedule()
  alter(edit altered)
  _ = Yard(altered)
}

test "records that don't agree are refused" {
  expect check_after(records => records.visits[0].sailing = "Z") fails :unknown_sailing("Z")
  expect check_after(records => records.visits[0].rolls = [
    Roll { id: "R", date: march(9), to: "Z" },
  ]) fails :unknown_sailing("Z")
  expect check_after(records => records.visits[0].container_type = "reefer") fails :no_tariff("V1")
  expect check_after(records => records.tariffs[0].from = march(4)) fails :no_tariff("V1")
  expect check_after(records => records.tariffs += on_schedule().tariffs) fails :repeated_tariff(
    "40ft",
    march(1),
  )
  expect check_after(records => records.visits += on_schedule().visits) fails :repeated_id("V1")
  expect check_after(records => records.sailings[1].id = "A") fails :repeated_id("A")
  expect check_after(records => records.rulings = [ruling("R", :line)]) fails :unknown_delay("R")
  expect check_after(records => records.as_of = march(9)) fails :after_as_of("V1", march(10))
}

test "two kinds of delay can't share an id" {
  expect check_after(records => {
    records.sailings[0].changes = [change("X", 9, 12)]
    records.visits[0].holds = [Hold { id: "X", placed: march(5) }]
  }) fails :repeated_id("X")
}

test "a shipper can't be blamed for a sailing change" {
  expect check_after(records => {
    records.sailings[0].changes = [change("late", 9, 12)]
    records.rulings = [ruling("late", :shipper)]
  }) fails :shipper_blamed_for_ship("late")
}

test "a container can come back, but only after the day that it left" {
  again = Visit { ..on_schedule().visits[0], id: "V2", gate_in: march(11), left: none }
  expect check_after(records => records.visits.insert(0, again)) succeeds
  expect check_after(records => records.visits.insert(0, Visit {
    ..again,
    gate_in: march(10),
  })) fails :overlapping_visits("V1", "V2")
}

test "a visit that's entered twice is refused, however its container's number is written" {
  again = Visit { ..on_schedule().visits[0], id: "V2" }
  respelled = each("msku1234565", "MSKU 123456-5", "MSKU1234565\u{a0}")
  expect check_after(records => records.visits.push(Visit {
    ..again,
    container: respelled,
  })) fails :overlapping_visits("V1", "V2")
}

test "containers are different if any letter or digit is, in any alphabet" {
  (one, other) = each(("MSKU1234565", "MSKU1234566"), ("Ж1", "Ю1"))
  expect check_after(records => {
    records.visits[0].container = one
    records.visits.push(Visit { ..records.visits[0], id: "V2", container: other })
  }) succeeds
}

test "the latest ruling stands, and of two on one day, the one that's listed last" {
  var appealed = on_schedule()
  appealed.visits[0].holds = [Hold { id: "H", placed: march(5) }]
  appealed.rulings = [
    Ruling { delay: "H", date: march(20), cause: :line },
    Ruling { delay: "H", date: march(20), cause: :nobody },
    Ruling { delay: "H", date: march(10), cause: :shipper },
  ]
  expect Yard(appealed).cause("H") == :nobody
}

test "a visit gets the tariff that was in force at its gate-in" {
  var revised = on_schedule()
  for day in [4, 3, 2] {
    revised.tariffs.push(Tariff { ..revised.tariffs[0], from: march(day) })
  }

  expect Yard(revised).tariff(revised.visits[0]).from == march(3)
}

test "a container can't come back while it's still in the yard" {
  expect check_after(records => {
    records.visits[0].left = none
    records.visits.push(Visit { ..records.visits[0], id: "V2", gate_in: march(31) })
  }) fails :overlapping_visits("V1", "V2")
}

test "a visit can't have two moves with one id" {
  move = Move { id: "M", date: march(5), kind: :shift }
  expect check_after(records => records.visits[0].moves = [move, move]) fails :repeated_id("M")
}

type Dated = booking | gate_in | papers | change | roll | hold | release | move | ruling

fn set_date(edit given: Records, event: Dated, day: Int) {
  date = march(day)
  edit visit = given.visits[0]
  visit.left = none
  visit.holds = [Hold { id: "H", placed: march(5) }]
  match event {
    :booking => visit.booked = date
    :gate_in => visit.gate_in = date
    :papers => visit.ready = date
    :change => given.sailings[0].changes = [change("C", day, 40)]
    :roll => visit.rolls = [Roll { id: "R", date }]
    :hold => visit.holds[0].placed = date
    :release => visit.holds[0].released = date
    :move => visit.moves = [Move { id: "M", date, kind: :shift }]
    :ruling => given.rulings = [Ruling { delay: "H", date, cause: :line }]
  }
}

test "any event may be dated as_of, and none may be later" {
  event = each(Dated.all)
  expect check_after(records => set_date(edit records, event, 31)) succeeds
  expect check_after(records => set_date(edit records, event, 32)) fails :after_as_of(_, _)
}
