// Works out the documents that one visit needs, or why it has to be held back.
import time { Date }
import ./blame { Party }
import ./charges { cents_charged, cents_owed, part_costs_no_more, times_owed }
import ./corrections { Corrections }
import ./documents { Document, Item, Lines, Payer }
import ./ledger { Billed, Charge, Ledger }
import ./records { Name, Visit, is_same_container }
import ./statement { Statement, Undecided }
import ./yard { Yard }

pub type Reason =
  | undecided(Undecided)
  | billed_earlier(invoice: Name)
  | billed_later(Date)
  | billed_elsewhere(visit: Name, Item)
  | too_large

pub Reason is Shown {
  fn text(self) -> Text {
    match self {
      :undecided(undecided) => undecided.text()
      :billed_earlier(invoice) =>
        "{invoice} is dated before its booking and its gate-in, so its id may have been used before"
      :billed_later(date) => "it has a document dated {date}, which is after as_of"
      :billed_elsewhere(other, :storage(date)) =>
        "its storage on {date} is invoiced under the visit {other}"
      :billed_elsewhere(other, :move(id)) => "its move {id} may be invoiced under the visit {other}"
      :billed_elsewhere(other, :lump_sum(_)) =>
        "it may be part of a lump sum that's invoiced under the visit {other}"
      :too_large => "an invoice's total would be too large"
    }
  }
}

// A document that has no number yet.
pub data Draft { credits: Name?, container: Name, payer: Payer, lines: Lines }

// What a run is going to do about one visit.
pub type Plan = issue(List<Draft>) | held_back(Reason)

// How often this draft charges for a line, or minus how often it credits it.
pub spec fn Draft.times(self, charge: Charge) -> Int {
  if @payer != charge.payer { return 0 }

  times = @lines.count(line => line == charge.line)
  if @credits is none { times } else { -times }
}

pub spec fn times_drafted(drafts: [Draft], charge: Charge) -> Int {
  drafts.sum(draft => draft.times(charge))
}

// With these drafts, the documents for the visit come to exactly what its statement charges.
pub spec fn settles(history: [Document], drafts: [Draft], visit: Visit, yard: Yard) -> Bool {
  Statement(yard, visit) returns statement and every charge: Charge {
    ledger.times_charged(history, visit.id, charge) + times_drafted(drafts, charge)
      == times_owed(statement, visit, yard.records.terminal, charge)
  }
}

// The visit's documents need no correcting.
pub spec fn is_right(books: Ledger, visit: Visit, yard: Yard) -> Bool {
  settles(books.documents, [], visit, yard) and every billed in books.billed(visit.id) {
    is_same_container(billed.container, visit.container)
  }
}

// What a document credits isn't an invoice that's dated before both the visit's booking and its
// gate-in, which would be some earlier visit's.
pub spec fn spares_earlier(credits: Name?, visit: Visit, history: [Document]) -> Bool {
  every invoice in history {
    if credits == invoice.number {
      invoice.date >= visit.booked or invoice.date >= visit.gate_in
    }
  }
}

// The reason is true of the visit, taken by itself.
pub spec fn has_reason(reason: Reason, visit: Visit, books: Ledger, yard: Yard) -> Bool {
  match reason {
    :undecided(why) => Statement(yard, visit) fails found and found == why
    :billed_earlier(invoice) => any billed in books.billed(visit.id) {
      billed.invoice == invoice and billed.date < visit.booked and billed.date < visit.gate_in
    }
    :billed_later(date) => date > yard.records.as_of
      and any document in books.documents { document.visit == visit.id and document.date == date }
    :billed_elsewhere(_, _) => false
    :too_large => Statement(yard, visit) returns statement
      and any party: Party { cents_owed(statement, party) > Int.max_value() }
  }
}

pub fn Plan.new(visit: Visit, books: Ledger, yard: Yard) -> Plan {
  claim if result is :issue(drafts) { settles(books.documents, drafts, visit, yard) }
  claim if result is :issue(drafts) and is_right(books, visit, yard) { drafts.is_empty() }
  claim if result is :issue(drafts) {
    every draft in drafts { spares_earlier(draft.credits, visit, books.documents) }
  }

  claim if result is :held_back(reason) { has_reason(reason, visit, books, yard) }

  drafts = drafts_for(visit, books, yard) catch reason { return :held_back(reason) }
  :issue(drafts)
}

// One credit note for each invoice that has a wrong line, and then one invoice for each payer.
fn drafts_for(visit: Visit, books: Ledger, yard: Yard) -> List<Draft> {
  claim if succeeds { settles(books.documents, result, visit, yard) }
  claim if fails reason { has_reason(reason, visit, books, yard) }
  claim if succeeds and is_right(books, visit, yard) { result.is_empty() }
  claim if succeeds {
    every draft in result { spares_earlier(draft.credits, visit, books.documents) }
  }

  // An invoice from before this visit may be an earlier one's, whose id has been used again.
  standing = books.billed(visit.id)
  if standing.first_where(billed => billed.date < min(visit.booked, visit.gate_in)) is some(early) {
    fail Reason.billed_earlier(early.invoice)
  }

  // An old export of the records mustn't undo what a newer one billed.
  if books.last_issued(visit.id) is some(date) and date > yard.records.as_of {
    fail Reason.billed_later(date)
  }

  statement = Statement(yard, visit) catch undecided { fail Reason.undecided(undecided) }
  due = charges.charges(statement, visit, yard.records.terminal)
  changes = Corrections(standing, due, visit.container)
  prove every party: Party {
    cents_charged(changes.to_invoice, party) <= cents_charged(due, party)
  } by {
    part_costs_no_more(changes.to_invoice, due, party)
  }

  credit_notes(changes.to_credit) + invoices(changes.to_invoice, visit.container)
}

fn credit_notes(wrong: [Billed]) -> List<Draft> {
  proved require every one in wrong {
    every other in wrong {
      one.invoice != other.invoice or one.charge.payer == other.charge.payer
    }
  }

  claim every charge: Charge {
    times_drafted(result, charge) == -wrong.count(billed => billed.charge == charge)
  }

  claim if wrong.is_empty() { result.is_empty() }
  claim every draft in result {
    any billed in wrong { draft.credits == billed.invoice }
  }

  var drafts = List<Draft>()
  groups = wrong.group_by(billed => billed.invoice)
  prove every charge: Charge {
    groups.entry_list().sum(entry => entry.value.sum(billed => Int(billed.charge == charge)))
      == wrong.sum(billed => Int(billed.charge == charge))
  } by {
    sum_by_groups(wrong, billed => billed.invoice, groups, billed => Int(billed.charge == charge))
  }

  for invoice, group in groups {
    invariant every charge: Charge {
      times_drafted(drafts, charge)
        == _rest.entry_list().sum(entry => entry.value.sum(billed => Int(billed.charge == charge)))
          - wrong.sum(billed => Int(billed.charge == charge))
    }

    prove every billed in group { wrong.has(billed) and billed.invoice == invoice }
    prove every billed in group { billed.charge.payer == group[0].charge.payer }
    drafts.push(Draft {
      credits: invoice,
      container: group[0].container,
      payer: group[0].charge.payer,
      lines: group.map(billed => billed.charge.line),
    })

    prove every charge: Charge {
      drafts[drafts.size - 1].times(charge) == -group.sum(billed => Int(billed.charge == charge))
    } by {
      cases charge.payer == group[0].charge.payer
    }
  }

  drafts
}

fn invoices(missing: [Charge], container: Name) -> List<Draft> {
  claim if succeeds {
    every charge: Charge {
      times_drafted(result, charge) == missing.count(each => each == charge)
    }
  }

  claim if succeeds {
    every draft in result { draft.credits is none }
  }

  claim succeeds or fails :too_large
  claim succeeds or any party: Party { cents_charged(missing, party) > Int.max_value() }
  claim if missing.is_empty() { succeeds and result.is_empty() }

  var drafts = List<Draft>()
  groups = missing.group_by(charge => charge.payer)
  for payer, group in groups {
    invariant every charge: Charge {
      times_drafted(drafts, charge)
        == if _rest.has(charge.payer) { 0 } else { missing.count(each => each == charge) }
    }

    proof part_costs_no_more(group, missing, payer.party)
    prove group.map(charge => charge.line).sum(line => line.cents())
      == cents_charged(group, payer.party)
    lines = Lines.of(group.map(charge => charge.line)) else fail Reason.too_large
    drafts.push(Draft { credits: none, container, payer, lines })
  }

  drafts
}
