// Uses the library as another project would, which can only see what rolled.stet exports.
import json
import rolled { Ledger, Payments, Records, Statement, Yard }

const example_records: [u8] = embed "../examples/records.json"
const example_ledger: [u8] = embed "../examples/ledger.json"
const example_payments: [u8] = embed "../examples/payments.json"

test "a caller can rebill, save the ledger and read it again" {
  checked = Yard(json.decode_strict<Records>(example_records))
  var books = Ledger.from_json(example_ledger)
  run = rolled.rebill(edit books, checked)
  expect run.held_back.is_empty()
  expect run.issued.map(document => "{document.number} {document.total()}")
    == ["CN-000001 165.00", "INV-000418 20.00", "INV-000419 30.00", "INV-000420 115.00"]
  expect Ledger.from_json(books.to_json()).documents[1..] == run.issued
}

test "a caller can rebill one visit" {
  var given = json.decode_strict<Records>(example_records)
  given.visits.push(rolled.Visit {
    ..given.visits[0],
    id: "V2",
    container: "C2",
    rolls: [],
    holds: [],
  })

  var books = Ledger.from_json(example_ledger)
  expect rolled.rebill_visit(edit books, Yard(given), "V3") fails rolled.NoVisit { id: "V3" }

  run = rolled.rebill_visit(edit books, Yard(given), "V1")
  expect run.held_back.is_empty()
  expect run.issued.map(document => document.number)
    == ["CN-000001", "INV-000418", "INV-000419", "INV-000420"]
  expect rolled.rebill(edit books, Yard(given)).held_back.map(held => held.visit) == ["V2"]
}

test "a caller can change the records, and see why a visit is held back" {
  var given = json.decode_strict<Records>(example_records)
  given.rulings.retain(ruling => ruling.delay != "roll-1")
  expect Statement(Yard(given), given.visits[0]) fails rolled.Undecided.unruled("roll-1")

  given.rulings.push(rolled.Ruling { delay: "roll-1", date: given.as_of, cause: :nobody })
  expect Statement(Yard(given), given.visits[0]).days.count(day => day.outcome == :waived) == 3
}

test "a caller can see what each company owes, and why payments are refused" {
  checked = Yard(json.decode_strict<Records>(example_records))
  var books = Ledger.from_json(example_ledger), paid = Payments.from_json(example_payments)
  expect rolled.accounts(books, checked, paid)[0].total(rolled.Status.current).text() == "100.00"

  _ = rolled.rebill(edit books, checked)
  expect rolled.accounts(books, checked, paid).map(each => "{each.payer.name} {each.balance()}")
    == ["Acme Tea -45.00", "Blue Line 30.00"]
  expect rolled.accounts(books, checked, paid, "Blue Line")[0].rows[0].debt?.open == 30
  expect rolled.accounts(books, checked, paid, "North Quay") fails rolled.NoAccount { .. }

  paid.payments.push(rolled.Payment { ..paid.payments[0], id: "P2", invoice: "INV-000419" })
  expect rolled.accounts(books, checked, paid) fails rolled.Mismatch {
    entry: "P2",
    problem: :other_payer,
  }

  expect Payments.from_json(example_payments.replace("335.00", "0")) fails rolled.Unreadable { .. }
}
