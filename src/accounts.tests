import ./documents { Document, Line }
import ./records { Records }
import ./samples { lump_invoice, march, on_schedule, payment, refund }

const nothing_paid = Payments { terms: 10, payments: [] }

// No visit is in these records, so no invoice is queried.
fn empty_yard(as_of: Date) -> Yard { Yard(Records { ..on_schedule(), as_of, visits: [] }) }

fn statuses(take history: List<Document>, given: Records, paid: Payments = nothing_paid) -> Text {
  accounts(Ledger(history), Yard(given), paid)
    .flat_map(account => account.rows)
    .filter_map(row => row.debt.map(debt => "{row.entry.id} {debt.status.name}"))
    .join(", ")
}

fn day_invoice(number: Name, date: Int, days: [Int]) -> Document {
  Document {
    ..lump_invoice(number, date, "V1", 0),
    container: "MSKU1234565",
    lines: days.map(day => Line { item: :storage(march(day)), price: 10 }),
  }
}

test "a debt is current through its due date, and then overdue" {
  paid = Payments { ..nothing_paid, refunds: [refund("R", 5, 1)] }
  (as_of, status) = each((5, Status.current), (15, Status.current), (16, Status.overdue))
  found = accounts(Ledger([lump_invoice("A", 5, "V9", 2)]), empty_yard(march(as_of)), paid)
  expect found[0].rows.map(row => row.debt)
    == [Debt { open: 2, due: march(15), status }, Debt { open: 1, due: march(15), status }]
  expect found[0].total(status).cents == 300
}

test "only the invoice that a rebill would credit is queried, and not the rest of its visit" {
  history = [day_invoice("A", 10, [8]), day_invoice("B", 10, [9, 11]), day_invoice("C", 10, [8])]
  expect statuses(history, on_schedule()) == "A overdue, B queried, C queried"
}

test "a right invoice is queried if its visit is held back, even by a document after as_of" {
  expect statuses([day_invoice("A", 10, [8])], on_schedule()) == "A overdue"
  expect statuses([day_invoice("A", 10, [8]), day_invoice("B", 99, [9])], on_schedule())
    == "A queried"

  var unexplained = on_schedule()
  unexplained.visits[0].left = march(12)
  expect statuses([day_invoice("A", 10, [8])], unexplained) == "A queried"
}

test "a visit that's held back by another visit's invoice has its own queried" {
  mistyped = Document { ..day_invoice("B", 10, [9]), visit: "Vl" }
  expect statuses([day_invoice("A", 10, [8]), mistyped], on_schedule()) == "A queried, B overdue"
}

test "a queried invoice is settled in its turn, and a refund is never queried" {
  history = [lump_invoice("A", 10, "V1", 5), lump_invoice("B", 11, "V9", 5)]
  paid = Payments { terms: 10, payments: [payment("P", 12, 5)], refunds: [refund("A", 13, 1)] }
  expect statuses(history, on_schedule(), paid) == "B overdue, A overdue"
}

fn payers(books: Ledger, company: Text? = none) -> List<Text> {
  accounts(books, empty_yard(march(31)), nothing_paid, company)
    .map(account => "{account.payer.name} {account.payer.party.name}")
}

fn books_of_many() -> Ledger {
  listed = [
    Payer { party: :shipper, name: "Émile" },
    Payer { party: :line, name: "acme" },
    Payer { party: :line, name: "Zed Ltd" },
    Payer { party: :shipper, name: "Zed" },
    Payer { party: :terminal, name: "Zed" },
    Payer { party: :line, name: "Zed" },
    Payer { party: :terminal, name: "North Quay" },
  ]

  var history: List<Document> = [lump_invoice("later", 32, "V9", 1)]
  for at, payer in listed {
    history.push(Document { ..lump_invoice("{at}", 1, "V9", 1), payer })
  }

  Ledger(history)
}

test "accounts are in character-code order, a line before a shipper of the same name" {
  expect payers(books_of_many())
    == ["Zed line", "Zed shipper", "Zed Ltd line", "acme line", "Émile shipper"]
  expect payers(Ledger([])).is_empty()
}

test "one company's accounts can be asked for, if it has any with entries" {
  expect payers(books_of_many(), "Zed") == ["Zed line", "Zed shipper"]

  company: Text = each("zed", "North Quay", "Acme Tea", "")
  expect payers(books_of_many(), company) fails NoAccount { .. }
}

test "a payment is checked even if it's after as_of, and may come before its payer's first invoice" {
  books = Ledger([lump_invoice("A", 40, "V9", 1)])
  early = Payments { terms: 0, payments: [payment("P", 1, 3)] }
  expect accounts(books, empty_yard(march(31)), early)[0].credit.cents == 300

  late = Payments { terms: 0, payments: [payment("P", 39, 3, "A")] }
  expect accounts(books, empty_yard(march(31)), late) fails Mismatch {
    entry: "P",
    problem: :later_invoice,
  }
}

test "totals may be larger than any one amount can be" {
  most = Price.units(Int.max_value())
  books = Ledger([lump_invoice("A", 1, "V9", most), lump_invoice("B", 1, "V9", most)])
  owing = accounts(books, empty_yard(march(1)), nothing_paid)[0]
  expect owing.balance().text() == "184467440737095516.14" == owing.total(:current).text()

  paid = Payments { terms: 0, payments: ["P", "Q", "R", "S"].map(id => payment(id, 1, most)) }
  expect accounts(books, empty_yard(march(1)), paid)[0].credit == owing.balance()
}

test "a debt that's due after the calendar ends is current" {
  last = Date { year: 9999, month: 12, day: 31 }
  books = Ledger([Document { ..lump_invoice("A", 1, "V9", 1), date: last }])
  expect accounts(books, empty_yard(last), nothing_paid)[0].rows[0].debt
    == Debt { open: 1, due: none, status: :current }
}
