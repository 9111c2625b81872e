// Finds the visits that may have been invoiced already, under another visit's id. If that other
// visit isn't being rebilled, nothing would credit those lines, and they'd be billed again.
import time { Date }
import ./ledger { Billed, Ledger }
import ./plan { Draft, Plan }
import ./records { Name, Records, Visit }

// There's a plan for each of the records' visits, in the same order.
pub fn hold_back(edit plans: List<Plan>, books: Ledger, given: Records) {
  require plans.size == given.visits.size
  claim plans.size == given.visits.size
  claim every at in 0..plans.size {
    plans[at] == (old plans)[at] or plans[at] is :held_back(:billed_elsewhere(_, _))
  }

  positions = positions_by_container(given.visits)
  var unsettled = left_alone(plans, books, given.visits)
  while unsettled.pop() is some(other) {
    for billed in books.billed(other) {
      for at in positions.get(billed.container) else [] {
        visit = given.visits[at]
        if plans[at] is :issue(drafts) and may_be_for(billed, visit, drafts, books, given.as_of) {
          plans[at] = :held_back(:billed_elsewhere(other, billed.charge.line.item))

          // This visit's own lines now stay as they are too, and may hold back another.
          unsettled.push(visit.id)
        }
      }
    }
  }
}

// The ids of the invoiced visits that are held back, or aren't in the records.
fn left_alone(plans: [Plan], books: Ledger, visits: [Visit]) -> List<Name> {
  require plans.size == visits.size

  var rebilled = Set<Name>()
  for at, visit in visits {
    if plans[at] is :issue(_) { rebilled.add(visit.id) }
  }

  books.visits().filter(id => not rebilled.has(id))
}

fn positions_by_container(visits: [Visit]) -> Map<Name, List<Size>> {
  var positions = Map<Name, List<Size>>()
  for at, visit in visits { positions.get_or_insert(visit.container, []).push(at) }
  positions
}

// Whether a line that stands under another visit may really be for this one.
fn may_be_for(billed: Billed, visit: Visit, drafts: [Draft], books: Ledger, as_of: Date) -> Bool {
  if billed.container != visit.container { return false }

  item = billed.charge.line.item
  match item {
    :storage(date) => visit.gate_in <= date <= (visit.left else as_of)

    // It doesn't say what it's for, so only its date can rule it out.
    :lump_sum(_) => min(visit.booked, visit.gate_in) <= billed.date

    // Each visit may use the same ids for its moves. So a move is only in doubt if it had been made
    // by then, and this run would start to charge for it.
    :move(id) => visit.moves.any(move => move.id == id and move.date <= billed.date)
      and drafts.any(draft => draft.credits is none and draft.lines.any(line => line.item == item))
      and not books.billed(visit.id)
        .any(own => own.container == visit.container and own.charge.line.item == item)
  }
}
