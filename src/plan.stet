// Decides whether one visit, taken by itself, is held back, and if not, which documents it needs.
import ./blame { Party }
import ./charges { cents_charged, part_costs_no_more, times_owed }
import ./corrections { Corrections }
import ./documents { Document }
import ./drafting { Draft, credit_notes, invoices, times_drafted }
import ./ledger { Charge, Ledger }
import ./reasons { Reason, has_reason }
import ./records { Name, Visit, is_same_container }
import ./statement { Statement }
import ./yard { Yard }

// What a run is going to do about one visit.
pub type Plan = issue(List<Draft>) | held_back(Reason)

// With these drafts, the documents for the visit come to exactly what its statement charges.
pub spec fn settles(history: [Document], drafts: [Draft], visit: Visit, yard: Yard) -> Bool {
  Statement(yard, visit) returns statement and every charge: Charge {
    ledger.times_charged(history, visit.id, charge) + times_drafted(drafts, charge)
      == times_owed(statement, visit, yard.records.terminal, charge)
  }
}

// The visit's documents need no correcting.
pub spec fn is_right(books: Ledger, visit: Visit, yard: Yard) -> Bool {
  settles(books.documents, [], visit, yard) and every billed in books.billed(visit.id) {
    is_same_container(billed.container, visit.container)
  }
}

// What a document credits isn't an invoice that's dated before both the visit's booking and its
// gate-in, which would be some earlier visit's.
pub spec fn spares_earlier(credits: Name?, visit: Visit, history: [Document]) -> Bool {
  every invoice in history {
    if credits == invoice.number {
      invoice.date >= visit.booked or invoice.date >= visit.gate_in
    }
  }
}

pub fn Plan.new(visit: Visit, books: Ledger, yard: Yard) -> Plan {
  claim if result is :issue(drafts) { settles(books.documents, drafts, visit, yard) }
  claim if result is :issue(drafts) and is_right(books, visit, yard) { drafts.is_empty() }
  claim if result is :issue(drafts) {
    every draft in drafts { spares_earlier(draft.credits, visit, books.documents) }
  }

  claim if result is :held_back(reason) { has_reason(reason, visit, books, yard) }

  drafts = drafts_for(visit, books, yard) catch reason { return :held_back(reason) }
  :issue(drafts)
}

// Returns the visit's credit notes and then its invoices, or fails with the reason to hold it back.
// Only the first reason that's found is given, so the order of the checks matters. A reused id has
// to come first (rule 13 of NOTES.md). Then come a later document, a statement that's refused, and
// a total that's too large.
fn drafts_for(visit: Visit, books: Ledger, yard: Yard) -> List<Draft> {
  claim if succeeds { settles(books.documents, result, visit, yard) }
  claim if fails reason { has_reason(reason, visit, books, yard) }
  claim if succeeds and is_right(books, visit, yard) { result.is_empty() }
  claim if succeeds {
    every draft in result { spares_earlier(draft.credits, visit, books.documents) }
  }

  // An invoice from before this visit may be an earlier one's, whose id has been used again.
  standing = books.billed(visit.id)
  if standing.first_where(billed => billed.date < min(visit.booked, visit.gate_in)) is some(early) {
    fail Reason.billed_earlier(early.invoice)
  }

  // An old export of the records mustn't undo what a newer one billed.
  if books.last_issued(visit.id) is some(date) and date > yard.records.as_of {
    fail Reason.billed_later(date)
  }

  statement = Statement(yard, visit) catch undecided { fail Reason.undecided(undecided) }
  due = charges.charges(statement, visit, yard.records.terminal)
  changes = Corrections(standing, due, visit.container)
  prove every party: Party {
    cents_charged(changes.to_invoice, party) <= cents_charged(due, party)
  } by {
    part_costs_no_more(changes.to_invoice, due, party)
  }

  credit_notes(changes.to_credit) + invoices(changes.to_invoice, visit.container)
}
