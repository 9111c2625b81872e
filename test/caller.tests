// Uses the library as another project would, which can only see what rolled.stet exports.
import json
import rolled { Ledger, Records, Statement, Yard }

const example_records: [u8] = embed "../examples/records.json"
const example_ledger: [u8] = embed "../examples/ledger.json"

test "a caller can rebill, save the ledger and read it again" {
  checked = Yard(json.decode_strict<Records>(example_records))
  var books = Ledger.from_json(example_ledger)
  run = rolled.rebill(edit books, checked)
  expect run.held_back.is_empty()
  expect run.issued.map(document => "{document.number} {document.total()}")
    == ["CN-000001 165.00", "INV-000418 20.00", "INV-000419 30.00", "INV-000420 115.00"]
  expect Ledger.from_json(books.to_json()).documents[1..] == run.issued
}

test "a caller can change the records, and see why a visit is held back" {
  var given = json.decode_strict<Records>(example_records)
  given.rulings.retain(ruling => ruling.delay != "roll-1")
  expect Statement(Yard(given), given.visits[0]) fails rolled.Undecided.unruled("roll-1")

  given.rulings.push(rolled.Ruling { delay: "roll-1", date: given.as_of, cause: :nobody })
  expect Statement(Yard(given), given.visits[0]).days.count(day => day.outcome == :waived) == 3
}
