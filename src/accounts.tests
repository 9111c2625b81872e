import ./documents { Document }
import ./records { Records }
import ./samples { invoice, lump_sum, march, on_schedule, payment, refund, storage_day }

const nothing_paid = Payments { terms: 10, payments: [] }

// No visit is in these records, so no invoice is queried.
fn empty_yard(as_of: Date) -> Yard { Yard(Records { ..on_schedule(), as_of, visits: [] }) }

fn statuses(take history: List<Document>, given: Records, paid: Payments = nothing_paid) -> Text {
  accounts(Ledger(history), Yard(given), paid)
    .flat_map(account => account.rows)
    .filter_map(row => row.debt.map(debt => "{row.entry.id} {debt.status.name}"))
    .join(", ")
}

test "a debt is current through its due date, and then overdue" {
  paid = Payments { ..nothing_paid, refunds: [refund("R", 5, 1)] }
  (as_of, status) = each((5, Status.current), (15, Status.current), (16, Status.overdue))
  found = accounts(
    Ledger([invoice("A", [lump_sum(2)], day: 5, visit: "V9")]),
    empty_yard(march(as_of)),
    paid,
  )
  expect found[0].rows.map(row => row.debt)
    == [Debt { open: 2, due: march(15), status }, Debt { open: 1, due: march(15), status }]
  expect found[0].total(status).cents == 300
}

test "only the invoice that a rebill would credit is queried, and not the rest of its visit" {
  history = [
    invoice("A", [storage_day(8)], day: 10),
    invoice("B", [storage_day(9), storage_day(11)], day: 10),
    invoice("C", [storage_day(8)], day: 10),
  ]
  expect statuses(history, on_schedule()) == "A overdue, B queried, C queried"
}

test "a right invoice is queried if its visit is held back, even by a document after as_of" {
  expect statuses([invoice("A", [storage_day(8)], day: 10)], on_schedule()) == "A overdue"
  expect statuses(
    [invoice("A", [storage_day(8)], day: 10), invoice("B", [storage_day(9)], day: 99)],
    on_schedule(),
  ) == "A queried"

  var unexplained = on_schedule()
  unexplained.visits[0].left = march(12)
  expect statuses([invoice("A", [storage_day(8)], day: 10)], unexplained) == "A queried"
}

test "a visit that's held back by another visit's invoice has its own queried" {
  mistyped = Document { ..invoice("B", [storage_day(9)], day: 10), visit: "Vl" }
  expect statuses([invoice("A", [storage_day(8)], day: 10), mistyped], on_schedule())
    == "A queried, B overdue"
}

test "a queried invoice is settled in its turn, and a refund is never queried" {
  history = [
    invoice("A", [lump_sum(5)], day: 10),
    invoice("B", [lump_sum(5)], day: 11, visit: "V9"),
  ]
  paid = Payments { terms: 10, payments: [payment("P", 12, 5)], refunds: [refund("A", 13, 1)] }
  expect statuses(history, on_schedule(), paid) == "B overdue, A overdue"
}

fn payers(books: Ledger, company: Text? = none) -> List<Text> {
  accounts(books, empty_yard(march(31)), nothing_paid, company)
    .map(account => "{account.payer.name} {account.payer.party.name}")
}

fn books_of_many() -> Ledger {
  listed = [
    Payer { party: :shipper, name: "Émile" },
    Payer { party: :line, name: "acme" },
    Payer { party: :line, name: "Zed Ltd" },
    Payer { party: :shipper, name: "Zed" },
    Payer { party: :terminal, name: "Zed" },
    Payer { party: :line, name: "Zed" },
    Payer { party: :terminal, name: "North Quay" },
  ]

  var history: List<Document> = [invoice("later", [lump_sum(1)], day: 32, visit: "V9")]
  for at, payer in listed {
    history.push(invoice("{at}", [lump_sum(1)], day: 1, visit: "V9", payer: payer))
  }

  Ledger(history)
}

test "accounts are in character-code order, a line before a shipper of the same name" {
  expect payers(books_of_many())
    == ["Zed line", "Zed shipper", "Zed Ltd line", "acme line", "Émile shipper"]
  expect payers(Ledger([])).is_empty()
}

test "one company's accounts can be asked for, if it has any with entries" {
  expect payers(books_of_many(), "Zed") == ["Zed line", "Zed shipper"]

  company: Text = each("zed", "North Quay", "Acme Tea", "")
  expect payers(books_of_many(), company) fails NoAccount { .. }
}

test "a payment is checked even if it's after as_of, and may come before its payer's first invoice" {
  books = Ledger([invoice("A", [lump_sum(1)], day: 40, visit: "V9")])
  early = Payments { terms: 0, payments: [payment("P", 1, 3)] }
  expect accounts(books, empty_yard(march(31)), early)[0].credit.cents == 300

  late = Payments { terms: 0, payments: [payment("P", 39, 3, "A")] }
  expect accounts(books, empty_yard(march(31)), late) fails Mismatch {
    entry: "P",
    problem: :later_invoice,
  }
}

test "totals may be larger than any one amount can be" {
  most = Price.units(Int.max_value())
  books = Ledger([
    invoice("A", [lump_sum(most)], day: 1, visit: "V9"),
    invoice("B", [lump_sum(most)], day: 1, visit: "V9"),
  ])
  owing = accounts(books, empty_yard(march(1)), nothing_paid)[0]
  expect owing.balance().text() == "184467440737095516.14" == owing.total(:current).text()

  paid = Payments { terms: 0, payments: ["P", "Q", "R", "S"].map(id => payment(id, 1, most)) }
  expect accounts(books, empty_yard(march(1)), paid)[0].credit == owing.balance()
}

test "a debt that's due after the calendar ends is current" {
  last = Date { year: 9999, month: 12, day: 31 }
  books = Ledger([Document { ..invoice("A", [lump_sum(1)], visit: "V9"), date: last }])
  expect accounts(books, empty_yard(last), nothing_paid)[0].rows[0].debt
    == Debt { open: 1, due: none, status: :current }
}
