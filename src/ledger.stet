// Every document that has been issued, and the invoice lines that still stand.
import json
import time { Date }
import ./documents { Document, Kind, Line, Payer }
import ./lists
import ./records { Name }

pub data Charge { payer: Payer, line: Line }

// A line of an invoice, which no credit note has canceled. It has the invoice's date and container.
pub data Billed { invoice: Name, date: Date, container: Name, charge: Charge }

pub type Flaw = repeated_number(Name) | nothing_to_credit(credit_note: Name)

pub Flaw is Shown {
  fn text(self) -> Text {
    match self {
      :repeated_number(number) => "the number {number} is used twice"
      :nothing_to_credit(number) => "{number} credits a line that isn't standing on an earlier invoice to that payer, for that visit"
    }
  }
}

pub type Ledger {
  pub readonly documents: List<Document> = [],
  numbers: Set<Name> = Set(),
  standing: Map<Name, List<Billed>> = Map(),  // By the visit's id.
  last_dates: Map<Text, Date> = Map(),        // By the visit's id.
  highest_serials: Map<Kind, Size> = Map(),
}
  claim every document in @documents { @numbers.has(document.number) }
  claim every later in 0..@documents.size {
    every earlier in 0..later { @documents[earlier].number != @documents[later].number }
  }

// The documents have to be in the order that they were issued.
pub fn Ledger.new(take issued: List<Document>) -> Ledger {
  claim if succeeds { result.documents == old issued }

  var ledger = Ledger {}
  for document in take issued { ledger.post(document) }
  ledger
}

// This is the only way that a ledger changes.
pub fn Ledger.post(edit self, take document: Document) {
  claim if succeeds { @documents == old @documents + [old document] }
  claim if fails { identical(self, old self) }

  if @numbers.has(document.number) { fail Flaw.repeated_number(document.number) }

  payer = document.payer
  if document.credits is some(invoice) {
    before = @billed(document.visit)
    canceled = document.lines.map(line => (invoice, Charge { payer, line }))
    after = lists.unmatched(before, canceled, billed => (billed.invoice, billed.charge))
    if after.size != before.size - canceled.size { fail Flaw.nothing_to_credit(document.number) }
    @standing[document.visit] = after
  } else {
    @standing.get_or_insert(document.visit, []).append(document.lines.map(line => Billed {
      invoice: document.number,
      date: document.date,
      container: document.container,
      charge: Charge { payer, line },
    }))
  }

  if serial_of(document) is some(serial) {
    @highest_serials[document.kind] = max(serial, @highest_serials.get(document.kind) else 0)
  }

  @last_dates[document.visit] = max(document.date, @last_issued(document.visit) else document.date)
  @numbers.add(document.number)
  @documents.push(document)
}

// The lines that stand for a visit, oldest first.
pub fn Ledger.billed(self, visit: Str) -> [Billed] { @standing.get(visit) else [] }

// The id of each visit that has been invoiced.
pub fn Ledger.visits(self) -> List<Name> { @standing.keys() }

// The date of the visit's latest document, if it has any.
pub fn Ledger.last_issued(self, visit: Str) -> Date? { @last_dates.get(visit) }

// Returns none for a number from another system, which may have any form.
fn serial_of(document: Document) -> Size? {
  digits = try document.number.strip_prefix(document.kind.prefix)
  Size.of(try digits.parse_digits(10))
}

pub fn Ledger.next_number(self, kind: Kind) -> Name {
  var serial: Int = @highest_serials.get(kind) else 0
  loop {
    serial += 1
    number: Name = "{kind.prefix}{serial.zero_pad(6)}"
    if not @numbers.has(number) { return number }
  }
}

// An unknown field is refused, since saving the ledger again would drop it.
pub fn Ledger.from_json(contents: [u8]) -> Ledger {
  Ledger(json.decode_strict<List<Document>>(contents))
}

// A JSON list, with one document on each line.
pub fn Ledger.to_json(self) -> Text {
  "[" + @documents.map(document => "\n" + json.encode(document)).join(",") + "\n]\n"
}
