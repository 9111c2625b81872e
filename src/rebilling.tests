import ./blame { Cause, Party }
import ./money { Money }
import ./documents { Item, Line }
import ./records { Move, Records, Roll, Visit }
import ./samples { change, credit_note, invoice, lump_sum, march, on_schedule, ruling, storage_day }
import ./statement { Statement }
import ./stories { Story }

// The container is rolled from the 10th to the 17th.
fn rolled_by(cause: Cause) -> Records {
  var given = on_schedule()
  given.visits[0].left = march(17)
  given.visits[0].rolls = [Roll { id: "R", date: march(10), to: "B" }]
  given.rulings = [ruling("R", cause)]
  given
}

fn summary(document: Document) -> Text {
  credits = if document.credits is some(number) { " for {number}" } else { "" }
  "{document.number}{credits} {document.payer.name} {document.total()}"
}

fn issued(edit books: Ledger, given: Records) -> List<Text> {
  rebill(edit books, Yard(given)).issued.map(summary)
}

test "each new ruling moves just the extra days, and repeating a run issues nothing" {
  var books = Ledger([])
  expect issued(edit books, rolled_by(:shipper)) == ["INV-000001 Acme Tea 150.00"]
  expect issued(edit books, rolled_by(:line))
    == ["CN-000001 for INV-000001 Acme Tea 120.00", "INV-000002 Blue Line 120.00"]
  expect issued(edit books, rolled_by(:line)).is_empty()
  expect issued(edit books, rolled_by(:terminal))
    == ["CN-000002 for INV-000002 Blue Line 120.00", "INV-000003 North Quay 120.00"]
  expect issued(edit books, rolled_by(:nobody)) == ["CN-000003 for INV-000003 North Quay 120.00"]
}

test "a stay that has grown gets an invoice for the new days alone" {
  var books = Ledger([])
  expect issued(edit books, on_schedule()) == ["INV-000001 Acme Tea 30.00"]
  expect issued(edit books, rolled_by(:shipper)) == ["INV-000002 Acme Tea 120.00"]
}

test "an invoice to the wrong company is credited to that company" {
  var books = Ledger([]), corrected = on_schedule()
  _ = issued(edit books, on_schedule())
  corrected.visits[0].shipper = "Acme Coffee"
  expect issued(edit books, corrected)
    == ["CN-000001 for INV-000001 Acme Tea 30.00", "INV-000002 Acme Coffee 30.00"]
}

test "an invoice for the wrong container is replaced, so that the right one can be billed" {
  var books = Ledger([]), given = on_schedule()
  _ = issued(edit books, given)
  given.visits.push(Visit { ..given.visits[0], id: "V2" })
  given.visits[0].container = "TGHU7654321"
  run = rebill(edit books, Yard(given))
  expect run.issued.map(each => "{each.number} {each.visit} {each.container} {each.total()}") == [
    "CN-000001 V1 MSKU1234565 30.00",
    "INV-000002 V1 TGHU7654321 30.00",
    "INV-000003 V2 MSKU1234565 30.00",
  ]
}

test "an invoice isn't replaced just for how it writes the container's number" {
  var books = Ledger([]), given = on_schedule()
  _ = issued(edit books, given)
  given.visits[0].container = "MSKU 123456-5"
  expect issued(edit books, given).is_empty()
}

test "a lump sum is credited, and so is the second invoice for one day" {
  var books = Ledger([
    invoice("A", [storage_day(8)]),
    invoice("B", [storage_day(8)]),
    invoice("C", [lump_sum(150)]),
  ])
  expect issued(edit books, on_schedule()) == [
    "CN-000001 for B Acme Tea 10.00",
    "CN-000002 for C Acme Tea 150.00",
    "INV-000001 Acme Tea 20.00",
  ]
}

test "a visit that's held back keeps its invoices, and the others are billed" {
  var books = Ledger([]), given = rolled_by(:line)
  _ = issued(edit books, on_schedule())
  given.rulings = []
  given.visits.push(Visit { ..on_schedule().visits[0], id: "V2", container: "TGHU7654321" })
  run = rebill(edit books, Yard(given))
  expect run.held_back == [HeldBack { visit: "V1", reason: :undecided(:unruled("R")) }]
  expect run.issued.map(document => document.visit) == ["V2"]
}

test "a visit whose id has changed isn't billed again, but the container's next visit is billed" {
  var books = Ledger([]), given = on_schedule()
  _ = issued(edit books, given)
  given.visits[0].id = "V2"
  expect rebill(edit books, Yard(given)) == Run {
    held_back: [HeldBack { visit: "V2", reason: :billed_elsewhere("V1", :storage(march(8))) }],
  }

  given.visits[0] = Visit { ..given.visits[0], sailing: "B", gate_in: march(11), left: march(17) }
  expect issued(edit books, given) == ["INV-000002 Acme Tea 20.00"]
}

fn elsewhere(visit: Name, other: Name, item: Item) -> HeldBack {
  HeldBack { visit, reason: :billed_elsewhere(other, item) }
}

test "a lump sum under a mistyped id holds the visit back, unless it's from before the visit" {
  line = lump_sum(30)
  (container, date, is_held) = each(
    ("MSKU1234565", 20, true),
    ("MSKU1234565", 1, true),
    ("MSKU1234565", 0, false),
    ("TGHU7654321", 20, false),
  )
  var books = Ledger([Document { ..invoice("A", [line], day: date), visit: "Vl", container }])
  run = rebill(edit books, Yard(on_schedule()))
  expect run.held_back == if is_held { [elsewhere("V1", "Vl", line.item)] } else { [] }
  expect run.issued.is_empty() == is_held
}

test "another system's invoice isn't billed again for having spaces in the container's number" {
  item: Item = each(:storage(march(8)), :lump_sum("Storage"), :move("M"))
  stray = invoice("A", [Line { item, price: 10 }])
  var books = Ledger([Document { ..stray, visit: "4711", container: "MSKU 123456-5" }])
  var given = on_schedule()
  given.visits[0].moves = [Move { id: "M", date: march(10), kind: :load }]
  expect rebill(edit books, Yard(given)) == Run { held_back: [elsewhere("V1", "4711", item)] }
}

test "a move isn't billed again under a new id, even if the stay had only free days" {
  var books = Ledger([]), given = on_schedule()
  given.tariffs[0].free_days = 8
  given.visits[0].moves = [Move { id: "M", date: march(10), kind: :load }]
  given.as_of = march(each(10, 31))
  expect issued(edit books, given) == ["INV-000001 Acme Tea 120.00"]

  given.visits[0].id = "V2"
  expect rebill(edit books, Yard(given)) == Run { held_back: [elsewhere("V2", "V1", :move("M"))] }
}

test "a move isn't cleared by a line that its visit has for another container" {
  var books = Ledger([]), given = on_schedule()
  given.tariffs[0].free_days = 8
  given.visits[0].moves = [Move { id: "M", date: march(10), kind: :load }]
  given.visits.push(Visit { ..given.visits[0], id: "V2", container: "TGHU7654321" })
  _ = issued(edit books, given)

  given.visits = [Visit { ..given.visits[0], id: "V2" }]
  expect rebill(edit books, Yard(given)) == Run { held_back: [elsewhere("V2", "V1", :move("M"))] }
}

test "a move that's waived isn't in doubt, though another visit has one with its id" {
  var books = Ledger([]), given = rolled_by(:line)
  given.tariffs[0].free_days = 15
  given.visits[0].moves = [Move { id: "M", date: march(10), kind: :shift, delay: "R" }]
  _ = issued(edit books, given)

  given.visits[0].id = "V2"
  given.rulings = [ruling("R", :nobody)]
  expect rebill(edit books, Yard(given)) == Run {}
}

// One stay of the same container for each id: the 3rd to the 10th, the 11th to the 17th, and the
// 18th to the 24th. There are no free days.
fn week_by_week(ids: [Name]) -> Records {
  var given = on_schedule()
  given.tariffs[0].free_days = 0
  first = given.visits[0]
  given.visits = List.filled_by(ids.size, at => Visit {
    ..first,
    id: ids[at],
    sailing: given.sailings[at].id,
    gate_in: if at == 0 { first.gate_in } else { march(4 + 7 * at) },
    left: given.sailings[at].departs,
  })

  given
}

test "a container's next visit can use its move ids again, once the first has left the records" {
  var books = Ledger([]), given = week_by_week(["V1", "V2"])
  for edit visit in given.visits {
    visit.moves = [Move { id: "M1", date: visit.gate_in, kind: :receive }]
  }

  given.visits[0].moves.push(Move { id: "M2", date: march(10), kind: :load })
  given.visits[1].left = none
  _ = issued(edit books, Records { ..given, as_of: march(16) })

  given.visits.remove(0)
  given.visits[0].left = march(17)
  given.visits[0].moves.push(Move { id: "M2", date: march(17), kind: :load })
  expect issued(edit books, given) == ["INV-000003 Acme Tea 140.00"]
}

test "days that stand under a held-back visit hold back the visit that now has them, and so on" {
  var books = Ledger([])
  _ = issued(edit books, week_by_week(["V1", "V2"]))

  // V3 now has V1's days, V1 has V2's, and V2 has stayed past its ship.
  var given = week_by_week(["V3", "V1", "V2"])
  given.visits[2].left = march(25)
  expect rebill(edit books, Yard(given)) == Run {
    held_back: [
      elsewhere("V3", "V1", :storage(march(3))),
      elsewhere("V1", "V2", :storage(march(11))),
      HeldBack { visit: "V2", reason: :undecided(:unexplained(march(25))) },
    ],
  }
}

test "two visits that swap their days are both rebilled" {
  var books = Ledger([])
  _ = issued(edit books, week_by_week(["V1", "V2"]))
  expect issued(edit books, week_by_week(["V2", "V1"])) == [
    "CN-000001 for INV-000002 Acme Tea 90.00",
    "INV-000003 Acme Tea 110.00",
    "CN-000002 for INV-000001 Acme Tea 110.00",
    "INV-000004 Acme Tea 90.00",
  ]
}

test "older records don't undo a later bill" {
  var books = Ledger([])
  _ = issued(edit books, rolled_by(:line))
  expect rebill(edit books, Yard(Records { ..on_schedule(), as_of: march(30) }))
    == Run { held_back: [HeldBack { visit: "V1", reason: :billed_later(march(31)) }] }
}

test "but older records with the same as_of do, until the newer ones are rebilled again" {
  var books = Ledger([]), appealed = rolled_by(:line)
  appealed.rulings.push(ruling("R", :terminal))
  _ = issued(edit books, appealed)
  expect issued(edit books, rolled_by(:line))
    == ["CN-000001 for INV-000002 North Quay 120.00", "INV-000003 Blue Line 120.00"]
  expect issued(edit books, appealed)
    == ["CN-000002 for INV-000003 Blue Line 120.00", "INV-000004 North Quay 120.00"]
}

test "a correct line that's credited by hand is invoiced again" {
  var books = Ledger([])
  _ = issued(edit books, on_schedule())
  books.post(credit_note("favor", 31, invoice("INV-000001", [storage_day(8)])))
  expect issued(edit books, on_schedule()) == ["INV-000002 Acme Tea 10.00"]
}

test "a mistyped sailing change costs the line though a second corrects it, until it's taken out" {
  var books = Ledger([]), given = on_schedule()
  given.sailings[0].changes = [change("mistyped", 2, 2), change("corrected", 2, 10)]
  given.rulings = [ruling("mistyped", :line), ruling("corrected", :line)]
  expect issued(edit books, given) == ["INV-000001 Blue Line 30.00"]
  expect issued(edit books, on_schedule())
    == ["CN-000001 for INV-000001 Blue Line 30.00", "INV-000002 Acme Tea 30.00"]
}

test "an invoice holds its visit back if it's dated before both the booking and the gate-in" {
  (booked, date, is_held) = each((1, 0, true), (1, 1, false), (5, 2, true), (5, 3, false))
  var books = Ledger([invoice("A", [lump_sum(30)], day: date)]), given = on_schedule()
  given.visits[0].booked = march(booked)
  run = rebill(edit books, Yard(given))
  expect run.held_back
    == if is_held { [HeldBack { visit: "V1", reason: :billed_earlier("A") }] } else { [] }
  expect run.issued.is_empty() == is_held
}

test "the first such invoice that still stands is named, and crediting them releases the visit" {
  lines = [lump_sum(30)]
  early = [invoice("B", lines, day: -3), invoice("A", lines, day: -5)]
  var books = Ledger([invoice("own", lines)] + early)
  for named in early {
    expect rebill(edit books, Yard(on_schedule()))
      == Run { held_back: [HeldBack { visit: "V1", reason: :billed_earlier(named.number) }] }
    books.post(credit_note("for {named.number}", 0, named))
  }

  expect issued(edit books, on_schedule())
    == ["CN-000001 for own Acme Tea 30.00", "INV-000001 Acme Tea 30.00"]
}

test "a total that's too large holds the visit back, with nothing credited" {
  var books = Ledger([]), given = rolled_by(:line)
  _ = issued(edit books, rolled_by(:shipper))
  given.tariffs[0].scale[2].rate = Money.units(Int.max_value())
  given.tariffs[0].free_days = 0
  expect rebill(edit books, Yard(given))
    == Run { held_back: [HeldBack { visit: "V1", reason: :too_large }] }
}

test "a reused id is given ahead of a later document, and that ahead of a missing ruling" {
  early = invoice("early", [lump_sum(30)], day: 0)
  late = invoice("late", [lump_sum(30)], day: 40)
  (history, reason) = each<(List<Document>, Reason)>(
    ([late, early], :billed_earlier("early")),
    ([late], :billed_later(march(40))),
    ([], :undecided(:unruled("R"))),
  )
  var books = Ledger(history)
  expect rebill(edit books, Yard(Records { ..rolled_by(:line), rulings: [] }))
    == Run { held_back: [HeldBack { visit: "V1", reason }] }
}

// Rebills one visit, which mustn't be held back.
fn issued_for(id: Str, edit books: Ledger, given: Records) -> List<Text> {
  run = rebill_visit(edit books, Yard(given), id)
  expect run.held_back.is_empty()
  run.issued.map(summary)
}

test "a run for one visit takes the next numbers, and leaves the others for a full rebill" {
  var books = Ledger([]), given = rolled_by(:line)
  _ = issued(edit books, rolled_by(:shipper))
  given.visits.insert(0, Visit { ..on_schedule().visits[0], id: "V2", container: "TGHU7654321" })
  expect issued_for("V1", edit books, given)
    == ["CN-000001 for INV-000001 Acme Tea 120.00", "INV-000002 Blue Line 120.00"]
  expect issued_for("V1", edit books, given).is_empty()
  expect issued(edit books, given) == ["INV-000003 Acme Tea 30.00"]
}

test "a run for one visit reports just that visit, even if it's held back by way of the others" {
  var books = Ledger([]), given = week_by_week(["V3", "V1", "V2"])
  _ = issued(edit books, week_by_week(["V1", "V2"]))
  given.visits[2].left = march(25)
  given.visits.push(Visit { ..given.visits[0], id: "V4", container: "TGHU7654321" })
  expect rebill_visit(edit books, Yard(given), "V3")
    == Run { held_back: [elsewhere("V3", "V1", :storage(march(3)))] }
  expect issued_for("V4", edit books, given) == ["INV-000003 Acme Tea 110.00"]
}

test "an id that isn't in the records is refused, even if the ledger has it" {
  id = each("V0", "v1", "")
  history = [invoice("A", [lump_sum(30)], visit: "V0")]
  var books = Ledger(history)
  expect rebill_visit(edit books, Yard(on_schedule()), id) fails NoVisit { .. }
  expect books.documents == history
}

fn held_alone(id: Name, other: Name, item: Item) -> Run {
  Run { held_back: [elsewhere(id, other, item)] }
}

test "a visit waits for the credit note of another that has its days or its move" {
  item: Item = each(:storage(march(8)), :lump_sum("Storage"), :move("M"))
  stray = invoice("A", [Line { item, price: 10 }])
  var books = Ledger([Document { ..stray, visit: "V2" }]), given = on_schedule()
  given.visits.push(Visit { ..given.visits[0], id: "V2", container: "TGHU7654321" })
  given.visits[0].moves = [Move { id: "M", date: march(10), kind: :load }]
  expect rebill_visit(edit books, Yard(given), "V1") == held_alone("V1", "V2", item)
  expect issued_for("V2", edit books, given)
    == ["CN-000001 for A Acme Tea 10.00", "INV-000001 Acme Tea 30.00"]
  expect issued_for("V1", edit books, given) == ["INV-000002 Acme Tea 150.00"]
}

test "neither of two visits that swap their days can be rebilled alone" {
  var books = Ledger([])
  _ = issued(edit books, week_by_week(["V1", "V2"]))
  swapped = Yard(week_by_week(["V2", "V1"]))
  expect rebill_visit(edit books, swapped, "V1") == held_alone("V1", "V2", :storage(march(11)))
  expect rebill_visit(edit books, swapped, "V2") == held_alone("V2", "V1", :storage(march(3)))
}

test "nor can two whose lump sums hold each other back, but a full rebill does both" {
  item: Item = :lump_sum("Storage")
  first = invoice("A", [Line { item, price: 10 }])
  var books = Ledger([first, Document { ..first, number: "B", visit: "V2" }])
  checked = Yard(week_by_week(["V1", "V2"]))
  expect rebill_visit(edit books, checked, "V1") == held_alone("V1", "V2", item)
  expect rebill_visit(edit books, checked, "V2") == held_alone("V2", "V1", item)
  expect rebill(edit books, checked).issued.map(summary) == [
    "CN-000001 for A Acme Tea 10.00",
    "INV-000001 Acme Tea 110.00",
    "CN-000002 for B Acme Tea 10.00",
    "INV-000002 Acme Tea 90.00",
  ]
}

// V1 is billed by the first records. Then the line is invoiced under V2, which the second add.
fn billed_with_stray(line: Line, first: Records, edit second: Records) -> Ledger {
  var books = Ledger([])
  _ = issued(edit books, first)
  books.post(Document { ..invoice("A", [line]), visit: "V2" })
  second.visits.push(Visit { ..on_schedule().visits[0], id: "V2", container: "TGHU7654321" })
  books
}

test "a visit that needs no invoice doesn't wait for another visit" {
  item: Item = each(:storage(march(8)), :storage(march(12)), :lump_sum("Storage"))
  (cause, expected) = each<(Cause, List<Text>)>(
    (:shipper, []),
    (:nobody, ["CN-000001 for INV-000001 Acme Tea 120.00"]),
  )
  var given = rolled_by(cause)
  var books = billed_with_stray(Line { item, price: 10 }, rolled_by(:shipper), edit given)
  expect issued_for("V1", edit books, given) == expected
}

test "a new ruling waits only if another visit has one of the days that it moves" {
  item: Item = each(:storage(march(8)), :storage(march(12)), :lump_sum("Storage"))
  var given = rolled_by(:line)
  var books = billed_with_stray(Line { item, price: 10 }, rolled_by(:shipper), edit given)
  if item == :storage(march(12)) {
    expect rebill_visit(edit books, Yard(given), "V1") == held_alone("V1", "V2", item)
  } else {
    expect issued_for("V1", edit books, given)
      == ["CN-000001 for INV-000001 Acme Tea 120.00", "INV-000002 Blue Line 120.00"]
  }
}

test "a visit doesn't wait for a move that's its container's next visit's own" {
  var books = Ledger([]), given = week_by_week(["V1", "V2"])
  for edit visit in given.visits {
    visit.moves = [Move { id: "M1", date: visit.gate_in, kind: :receive }]
  }

  expect issued_for("V2", edit books, given) == ["INV-000001 Acme Tea 140.00"]
  expect issued_for("V1", edit books, given) == ["INV-000002 Acme Tea 160.00"]
}

// How often the documents have charged this line to this party, less how often they've credited it.
fn times_charged(history: [Document], party: Party, line: Line) -> Int {
  history.filter(document => document.payer.party == party).sum(document => {
    document.lines.count(each => each == line) * if document.kind == :invoice { 1 } else { -1 }
  })
}

fn balance(history: [Document], party: Party) -> Money {
  history.filter(document => document.payer.party == party).sum(document => {
    document.total() * if document.kind == :invoice { 1 } else { -1 }
  })
}

// Checks that a visit's documents leave each party with just what the statement charges it.
fn check_settled(history: [Document], statement: Statement) {
  var owed = List<(Party, Line)>()
  for day in statement.days {
    if day.outcome is :charged(party) and day.rate > 0 {
      owed.push((party, Line { item: :storage(day.date), price: day.rate, relief: day.relief }))
    }
  }

  for priced in statement.moves {
    if priced.outcome is :charged(party) {
      owed.push((party, Line { item: :move(priced.move.id), price: priced.price }))
    }
  }

  for (party, line) in owed { expect times_charged(history, party, line) == 1 }
  for party in Party.all {
    expect balance(history, party)
      == owed.filter(each => each.0 == party).sum(each => each.1.price - each.1.relief)
  }
}

type Revisions = List<Story> where it.size <= 4

test "however the records were revised, each party is left with just its own days and moves" (
  revisions: Revisions,
) {
  var books = Ledger([])
  for story in revisions {
    checked = Yard(story.records())
    run = rebill(edit books, checked)
    for visit in checked.records.visits {
      is_held = run.held_back.any(held => held.visit == visit.id)
      statement = Statement(checked, visit) catch _ {
        expect is_held and run.issued.all(document => document.visit != visit.id)
        continue
      }

      expect not is_held
      check_settled(books.documents.filter(document => document.visit == visit.id), statement)
    }

    books = Ledger.from_json(books.to_json())
    expect rebill(edit books, checked) == Run { held_back: run.held_back }
  }
}
