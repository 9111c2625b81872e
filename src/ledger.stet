// Every document that has been issued, and the invoice lines that still stand.
import json
import time { Date }
import ./documents { Document, Kind, Line, Payer }
import ./lists
import ./records { Name }

pub data Charge { payer: Payer, line: Line }

// A line of an invoice, which no credit note has canceled. It has the invoice's date and container.
pub data Billed { invoice: Name, date: Date, container: Name, charge: Charge }

pub type Flaw = repeated_number(Name) | nothing_to_credit(credit_note: Name)

pub Flaw is Shown {
  fn text(self) -> Text {
    match self {
      :repeated_number(number) => "the number {number} is used twice"
      :nothing_to_credit(number) => "{number} credits a line that isn't standing on an earlier invoice to that payer, for that visit"
    }
  }
}

// How often this document charges for a line of a visit, or minus how often it credits it.
pub spec fn times_in(document: Document, visit: Str, charge: Charge) -> Int {
  if document.visit != visit or document.payer != charge.payer { return 0 }

  times = document.lines.count(line => line == charge.line)
  if document.kind == :invoice { times } else { -times }
}

pub spec fn times_charged(history: [Document], visit: Str, charge: Charge) -> Int {
  history.sum(document => times_in(document, visit, charge))
}

spec fn times_standing(standing: Map<Name, List<Billed>>, visit: Name, charge: Charge) -> Int {
  (standing.get(visit) else []).count(billed => billed.charge == charge)
}

spec fn is_from(billed: Billed, document: Document) -> Bool {
  document.kind == :invoice
    and document.number == billed.invoice
    and document.date == billed.date
    and document.container == billed.container
    and document.payer == billed.charge.payer
}

pub type Ledger {
  pub readonly documents: List<Document> = [],
  numbers: Set<Name> = Set(),
  standing: Map<Name, List<Billed>> = Map(),  // By the visit's id.
  last_dates: Map<Text, Date> = Map(),        // By the visit's id.
  highest_serials: Map<Kind, Size> = Map(),
}
  claim every document in @documents { @numbers.has(document.number) }
  claim every later in 0..@documents.size {
    every earlier in 0..later { @documents[earlier].number != @documents[later].number }
  }
  // The lines that stand are just those that were invoiced and not credited.
  claim every visit: Name {
    every charge: Charge {
      times_standing(@standing, visit, charge) == times_charged(@documents, visit, charge)
    }
  }
  claim every visit, date in @last_dates {
    any document in @documents { document.visit == visit and document.date == date }
  }
  claim every _, lines in @standing {
    every billed in lines {
      any document in @documents { is_from(billed, document) }
    }
  }

// The documents have to be in the order that they were issued.
pub fn Ledger.new(take issued: List<Document>) -> Ledger fails Flaw {
  claim if succeeds { result.documents == old issued }

  var ledger = Ledger {}
  for document in take issued { ledger.post(document) }
  ledger
}

// This is the only way that a ledger changes.
pub fn Ledger.post(edit self, take document: Document) fails Flaw {
  claim if succeeds { @documents == old @documents + [old document] }
  claim if fails { identical(self, old self) }
  claim every other: Name {
    other == (old document).visit or @billed(other) == (old self).billed(other)
  }

  if @numbers.has(document.number) { fail Flaw.repeated_number(document.number) }

  spec had = @standing
  payer = document.payer
  if document.credits is some(invoice) {
    before = @billed(document.visit)
    canceled = document.lines.map(line => (invoice, Charge { payer, line }))
    after = lists.unmatched(before, canceled, billed => (billed.invoice, billed.charge))
    if after.size != before.size - canceled.size { fail Flaw.nothing_to_credit(document.number) }
    proof canceling_subtracts(before, after, canceled)
    prove every charge: Charge {
      canceled.count(each => each.1 == charge) == -times_in(document, document.visit, charge)
    }

    @standing[document.visit] = after
  } else {
    added = document.lines.map(line => Billed {
      invoice: document.number,
      date: document.date,
      container: document.container,
      charge: Charge { payer, line },
    })

    @standing.get_or_insert(document.visit, []).append(added)
  }

  prove every visit: Name {
    every charge: Charge {
      times_standing(@standing, visit, charge)
        == times_standing(had, visit, charge) + times_in(document, visit, charge)
    }
  }

  if serial_of(document) is some(serial) {
    @highest_serials[document.kind] = max(serial, @highest_serials.get(document.kind) else 0)
  }

  @last_dates[document.visit] =
    max(document.date, @last_dates.get(document.visit) else document.date)
  @numbers.add(document.number)
  @documents.push(document)
}

// If each invoice has lost just the canceled lines, then so have all of them together.
proof fn canceling_subtracts(before: [Billed], after: [Billed], canceled: [(Name, Charge)]) {
  require every key: (Name, Charge) {
    before.count(billed => (billed.invoice, billed.charge) == key)
      == after.count(billed => (billed.invoice, billed.charge) == key)
        + canceled.count(each => each == key)
  }

  claim every charge: Charge {
    before.count(billed => billed.charge == charge)
      == after.count(billed => billed.charge == charge) + canceled.count(each => each.1 == charge)
  }

  had = before.map(billed => (billed.invoice, billed.charge))
  kept = after.map(billed => (billed.invoice, billed.charge))

  prove every key: (Name, Charge) {
    kept.count_of(key) == after.count(billed => (billed.invoice, billed.charge) == key)
  }

  prove is_permutation(had, kept + canceled)
  prove every charge: Charge {
    had.count(each => each.1 == charge) == (kept + canceled).count(each => each.1 == charge)
  }
}

// The lines that stand for a visit, oldest first.
pub fn Ledger.billed(self, visit: Name) -> [Billed] {
  claim every charge: Charge {
    result.count(billed => billed.charge == charge) == times_charged(@documents, visit, charge)
  }

  claim every one in result {
    every other in result {
      if one.invoice == other.invoice {
        one.charge.payer == other.charge.payer and one.container == other.container
      }
    }
  }

  claim every billed in result {
    every document in @documents {
      if document.number == billed.invoice { document.date == billed.date }
    }
  }

  @standing.get(visit) else []
}

// The id of each visit that has been invoiced.
pub fn Ledger.visits(self) -> List<Name> { @standing.keys() }

// The date of the visit's latest document, if it has any.
pub fn Ledger.last_issued(self, visit: Str) -> Date? { @last_dates.get(visit) }

// Returns none for a number from another system, which may have any form.
fn serial_of(document: Document) -> Size? {
  digits = try document.number.strip_prefix(document.kind.prefix)
  Size.of(try digits.parse_digits(10))
}

pub fn Ledger.next_number(self, kind: Kind) -> Name {
  var serial: Int = @highest_serials.get(kind) else 0
  loop {
    serial += 1
    number: Name = "{kind.prefix}{serial.zero_pad(6)}"
    if not @numbers.has(number) { return number }
  }
}

// An unknown field is refused, since saving the ledger again would drop it.
pub fn Ledger.from_json(contents: [u8]) -> Ledger fails Flaw | json.Error {
  Ledger(json.decode_strict<List<Document>>(contents))
}

// A JSON list, with one document on each line.
pub fn Ledger.to_json(self) -> Text {
  "[" + @documents.map(document => "\n" + json.encode(document)).join(",") + "\n]\n"
}
