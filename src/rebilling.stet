// Issues the credit notes and invoices that bring a ledger into line with the terminal's records.
import time { Date }
import ./clashes
import ./documents { Document, Kind }
import ./drafting { Draft }
import ./ledger { Charge, Ledger }
import ./plan { Plan }
import ./reasons { Reason }
import ./records { Name }
import ./yard { Yard }

// Nothing was issued for this visit, and its invoices stand as they were.
pub data HeldBack { visit: Name, reason: Reason }

pub data Run { issued: List<Document> = [], held_back: List<HeldBack> = [] }

// The visit is in the records, and this run didn't hold it back.
spec fn Run.rebilled(self, id: Name, yard: Yard) -> Bool {
  (any visit in yard.records.visits { visit.id == id })
    and every held in @held_back { held.visit != id }
}

// None of the documents credits an invoice from before its visit.
spec fn spares_earlier_visits(issued: [Document], history: [Document], yard: Yard) -> Bool {
  every document in issued {
    every visit in yard.records.visits {
      if document.visit == visit.id { plan.spares_earlier(document.credits, visit, history) }
    }
  }
}

// Adds the new documents to the ledger, and returns them too. A visit that's in the ledger and not
// in the records is left alone.
pub fn rebill(edit books: Ledger, yard: Yard) -> Run {
  claim books.documents == old books.documents + result.issued
  claim every document in result.issued { document.date == yard.records.as_of }
  claim spares_earlier_visits(result.issued, old books.documents, yard)

  // For each visit that's rebilled, the invoices less the credit notes are exactly what's owed.
  claim every visit in yard.records.visits {
    if result.rebilled(visit.id, yard) { plan.settles(books.documents, [], visit, yard) }
  }

  // No other visit gets a document.
  claim every document in result.issued { result.rebilled(document.visit, yard) }

  // Nor is a rebilled visit's storage standing under one of those, whose lines were left alone.
  claim every visit in yard.records.visits {
    every other: Name {
      if result.rebilled(visit.id, yard) and not result.rebilled(other, yard) {
        clashes.is_clear_of(other, visit, old books, yard.records.as_of)
      }
    }
  }

  // A visit whose documents are right gets no more.
  claim every visit in yard.records.visits {
    if plan.is_right(old books, visit, yard) {
      every document in result.issued { document.visit != visit.id }
    }
  }

  // A visit is only held back for the reason that's given.
  claim every held in result.held_back {
    any visit in yard.records.visits {
      visit.id == held.visit
        and if held.reason is :billed_elsewhere(other, item) {
          not result.rebilled(other, yard)
            and clashes.is_clash(other, item, visit, old books, yard.records.as_of)
        } else {
          reasons.has_reason(held.reason, visit, old books, yard)
        }
    }
  }

  plans = plan_all(books, yard)
  carry_out(edit books, plans, yard)
}

pub data NoVisit { id: Text }

pub NoVisit is Shown {
  fn text(self) -> Text { "there's no visit {@id}" }
}

// Does one visit's part of a full rebill, and leaves the others alone. If that part might charge
// again for something that stands under one of them, the visit is held back.
pub fn rebill_visit(edit books: Ledger, yard: Yard, id: Str) -> Run fails NoVisit {
  claim succeeds == any visit in yard.records.visits { visit.id == id }
  claim if fails { identical(books, old books) }
  claim if succeeds { books.documents == old books.documents + result.issued }
  claim if succeeds {
    spares_earlier_visits(result.issued, old books.documents, yard)
  }

  // No other visit gets a document, or is reported.
  claim if succeeds {
    every document in result.issued { document.visit == id and document.date == yard.records.as_of }
  }

  claim if succeeds {
    every held in result.held_back { held.visit == id and result.issued.is_empty() }
  }

  // Unless it's held back, its invoices less its credit notes are exactly what's owed. If they were
  // right already, it gets no more.
  claim if succeeds {
    every visit in yard.records.visits {
      if visit.id == id {
        (result.held_back.size > 0 or plan.settles(books.documents, [], visit, yard))
          and (result.issued.is_empty() or not plan.is_right(old books, visit, yard))
      }
    }
  }

  // No day of its stay is invoiced while it stands under any other visit.
  claim if succeeds {
    every visit in yard.records.visits {
      every document in result.issued {
        every other: Name {
          if visit.id == id and other != id and document.kind == :invoice {
            clashes.has_no_day_of(other, document.lines, visit, old books, yard.records.as_of)
          }
        }
      }
    }
  }

  // It's only held back for the reason that's given.
  claim if succeeds {
    every visit in yard.records.visits {
      every held in result.held_back {
        if visit.id == id {
          if held.reason is :billed_elsewhere(other, item) {
            clashes.is_clash(other, item, visit, old books, yard.records.as_of)
          } else {
            reasons.has_reason(held.reason, visit, old books, yard)
          }
        }
      }
    }
  }

  at = yard.records.visits.find_where(visit => visit.id == id) else fail NoVisit { id }
  visit = yard.records.visits[at]

  // Whether this visit is held back can depend on whether any other is.
  plans = plan_all(books, yard)
  match plans[at] {
    :held_back(reason) => Run { held_back: [HeldBack { visit: visit.id, reason }] }
    :issue(drafts) => {
      if clashes.reason_to_wait_in_one_visit_run(visit, drafts, plans, books, yard.records)
          is some(reason) {
        return Run { held_back: [HeldBack { visit: visit.id, reason }] }
      }

      start = books.documents.size
      issue_all(edit books, drafts, visit.id, yard.records.as_of)
      Run { issued: copy books.documents[start..] }
    }
  }
}

// Nothing is issued until it's known which visits are held back, since their lines will stand.
fn plan_all(books: Ledger, yard: Yard) -> List<Plan> {
  var plans = yard.records.visits.map(visit => Plan(visit, books, yard))
  clashes.hold_back_in_full_run(edit plans, books, yard)
  plans
}

fn carry_out(edit books: Ledger, take plans: List<Plan>, yard: Yard) -> Run {
  require plans.size == yard.records.visits.size
  claim books.documents == old books.documents + result.issued
  claim every document in result.issued { document.date == yard.records.as_of }
  claim every at, visit in yard.records.visits {
    result.rebilled(visit.id, yard) == ((old plans)[at] is :issue(_))
  }

  claim every document in result.issued {
    any at, visit in yard.records.visits {
      visit.id == document.visit
        and (old plans)[at] is :issue(drafts)
        and any draft in drafts { is_issue_of(document, draft) }
    }
  }

  claim every held in result.held_back {
    any at, visit in yard.records.visits {
      visit.id == held.visit and (old plans)[at] == :held_back(held.reason)
    }
  }

  claim every at, visit in yard.records.visits {
    if (old plans)[at] is :issue(drafts) {
      is_posted(drafts, visit.id, old books.documents, books.documents)
    }
  }

  visits = yard.records.visits
  start = books.documents.size
  var held_back = List<HeldBack>()
  for at, decided in take plans {
    invariant (old books.documents).is_prefix_of(books.documents)
    invariant every n in start..books.documents.size {
      books.documents[n].date == yard.records.as_of
    }

    invariant every held in held_back {
      any i in 0..at {
        visits[i].id == held.visit and (old plans)[i] == :held_back(held.reason)
      }
    }

    invariant every i in 0..at {
      (old plans)[i] is :issue(_) or any held in held_back { held.visit == visits[i].id }
    }

    invariant every n in start..books.documents.size {
      any i in 0..at {
        visits[i].id == books.documents[n].visit
          and (old plans)[i] is :issue(drafts)
          and any draft in drafts { is_issue_of(books.documents[n], draft) }
      }
    }

    invariant every i in 0..at {
      if (old plans)[i] is :issue(drafts) {
        is_posted(drafts, visits[i].id, old books.documents, books.documents)
      }
    }

    invariant every i in at..visits.size {
      is_posted([], visits[i].id, old books.documents, books.documents)
    }

    match take decided {
      :held_back(reason) => held_back.push(HeldBack { visit: visits[at].id, reason })
      :issue(drafts) => issue_all(edit books, drafts, visits[at].id, yard.records.as_of)
    }
  }

  Run { issued: copy books.documents[start..], held_back }
}

// What the visit is charged has changed by just these drafts.
spec fn is_posted(drafts: [Draft], visit: Name, before: [Document], after: [Document]) -> Bool {
  every charge: Charge {
    ledger.times_charged(after, visit, charge)
      == ledger.times_charged(before, visit, charge) + drafting.times_drafted(drafts, charge)
  }
}

spec fn is_issue_of(document: Document, draft: Draft) -> Bool {
  document.credits == draft.credits and document.lines == draft.lines
}

fn issue_all(edit books: Ledger, take drafts: List<Draft>, visit: Name, date: Date) {
  claim (old books.documents).is_prefix_of(books.documents)
  claim every n in old books.documents.size..books.documents.size {
    books.documents[n].visit == visit and books.documents[n].date == date
  }

  claim books.documents.size == old books.documents.size + old drafts.size
  claim every at, draft in old drafts {
    is_issue_of(books.documents[old books.documents.size + at], draft)
  }

  claim is_posted(old drafts, visit, old books.documents, books.documents)
  claim every other: Name {
    other == visit or is_posted([], other, old books.documents, books.documents)
  }

  for at, draft in take drafts {
    invariant every n in old books.documents.size..books.documents.size {
      books.documents[n].visit == visit and books.documents[n].date == date
    }

    invariant is_posted((old drafts)[..at], visit, old books.documents, books.documents)

    issue(edit books, draft, visit, date)
  }
}

fn issue(edit books: Ledger, take draft: Draft, visit: Name, date: Date) {
  kind: Kind = if draft.credits is none { :invoice } else { :credit_note }
  document = Document {
    kind,
    number: books.next_number(kind),
    credits: draft.credits,
    date,
    visit,
    container: draft.container,
    payer: draft.payer,
    lines: draft.lines,
  }

  books.post(document) catch _ {
    panic("a draft gets a new number, and credits standing lines")
  }
}
