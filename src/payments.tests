import ./samples { blue_line, credit_note, invoice, lump_sum }

const sample = """
  \{"terms": 30,
   "payments": [\{"id": "P1", "date": "2024-03-20", "amount": 210.00, "invoice": "INV-1",
                 "payer": \{"party": "shipper", "name": "Acme Tea"}}],
   "refunds": [\{"id": "R1", "date": "2024-03-02", "amount": 5.00,
                "payer": \{"party": "line", "name": "Blue Line"}}]}
  """

fn history() -> List<Document> {
  lines = [lump_sum(210)]
  [
    invoice("INV-1", lines),
    credit_note("CN-1", 20, invoice("INV-1", lines)),
    invoice("INV-2", lines, payer: blue_line),
    invoice("INV-3", lines, payer: Payer { party: :terminal, name: "Blue Line" }),
    invoice("INV-4", lines, payer: Payer { party: :line, name: "Acme Tea" }),
  ]
}

fn verdict(contents: [u8]) -> Text {
  paid = Payments.from_json(contents) catch e { return e.text() }
  issued = history()
  paid.check(invoices_in(issued)) catch e { return e.text() }
  "accepted"
}

test "payments at the edge of each rule are accepted" {
  (from, to) = each(
    (`"terms": 30`, `"terms": 0`),
    (`"terms": 30`, `"terms": 365`),
    ("210.00", "0.01"),
    ("210.00", "210.500"),
    (`"invoice": "INV-1",`, ""),
    (`"id": "P1"`, `"id": "INV-1"`),
  )

  expect verdict(sample.replace(from, to)) == "accepted"
  expect verdict(`{"terms": 30, "payments": []}`) == "accepted"
}

test "terms that aren't 0 to 365 whole days are refused" {
  terms = each("-1", "366", "30.5", `"30"`, "null")
  expect verdict(sample.replace(`"terms": 30`, "\"terms\": {terms}")).starts_with(`"terms": `)
}

test "only invoice and refunds may be left out, and nothing may be added" {
  expect verdict(`{"payments": []}`) == `"terms": is needed`
  expect verdict(`{"terms": 30}`) == `"payments": is needed`
  expect verdict(`{"terms": 30, "payments": [], "notes": 1}`).contains("isn't allowed here")
  expect verdict(sample.replace(`"id": "R1",`, "")) == `"refunds[0].id": is needed`
}

test "an entry that can't be read is named by its id" {
  (right, wrong, id, reason) = each(
    ("210.00", "0", "P1", "must be above zero"),
    ("210.00", "-210.00", "P1", "must be above zero"),
    ("210.00", "210.005", "P1", "at most 2 digits after the point"),
    ("210.00", "1e30", "P1", "is out of range"),
    ("5.00", "0.00", "R1", "must be above zero"),
    (`"amount": 5.00,`, "", "R1", "is needed"),
    (`"amount": 5.00`, `"amount": 5.00, "amount": 6.00`, "R1", "appears twice"),
    (`"id": "P1"`, `"note": "late", "id": "P1"`, "P1", "isn't allowed here"),
    (`"id": "R1"`, `"id": "R1", "invoice": "INV-2"`, "R1", "isn't allowed here"),
    (`"party": "line"`, `"party": "line", "vat": 1`, "R1", "isn't allowed here"),
  )

  message = verdict(sample.replace(right, wrong))
  expect message.starts_with("{id}: ") and message.contains(reason)
}

test "it's the entry with the mistake that's named, and not the list's first" {
  var paid = Payments.from_json(sample)
  paid.payments.push(Payment { ..paid.payments[0], id: "P2", amount: 7.77 })
  expect verdict(json.encode(paid).replace("7.77", "7.777")).starts_with("P2: ")
}

test "an entry that disagrees with the others or with the ledger is refused" {
  (right, wrong, message) = each(
    (`"id": "R1"`, `"id": "P1"`, "P1: its id is used twice"),
    (`"line"`, `"terminal"`, "R1: its payer is the terminal, which has no account"),
    (`"shipper"`, `"terminal"`, "P1: its payer is the terminal, which has no account"),
    (`"line"`, `"shipper"`, "R1: its payer has no invoice in the ledger"),
    ("Acme Tea", "acme tea", "P1: its payer has no invoice in the ledger"),
    ("INV-1", "INV-9", "P1: the invoice that it names isn't in the ledger"),
    ("INV-1", "CN-1", "P1: the invoice that it names isn't in the ledger"),
    ("INV-1", "INV-2", "P1: the invoice that it names isn't its payer's"),
    ("INV-1", "INV-4", "P1: the invoice that it names isn't its payer's"),
    ("2024-03-20", "2024-03-19", "P1: the invoice that it names is dated after it"),
  )

  expect verdict(sample.replace(right, wrong)) == message
}

test "two payments, or two refunds, can't share an id" {
  var paid = Payments.from_json(sample)
  if each(true, false) { paid.payments += paid.payments } else { paid.refunds += paid.refunds }
  expect verdict(json.encode(paid)).ends_with("its id is used twice")
}
