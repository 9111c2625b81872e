// Finds the visits that may have been invoiced already, under another visit's id. Unless the same
// run credits those lines, they'd be billed again. There are two searches:
// - A full run credits what's wrong under each visit that it rebills. So `hold_back_in_full_run`
//   looks under the rest, which are held back or aren't in the records.
// - A run for one visit begins with that search, but then credits nothing under any other visit. So
//   `reason_to_wait_in_one_visit_run` also looks under those that a full run would have rebilled.
import time { Date }
import ./documents { Item, Line }
import ./drafting { Draft }
import ./ledger { Billed, Ledger }
import ./plan { Plan }
import ./reasons { Reason }
import ./records { Name, Records, Visit, container_key, is_same_container }
import ./yard { Yard }

// This line may charge the visit's container again: it's for a day of the stay, or it's a lump
// sum that's late enough to include one.
pub spec fn overlaps(billed: Billed, visit: Visit, as_of: Date) -> Bool {
  is_same_container(billed.container, visit.container) and match billed.charge.line.item {
    :storage(date) => not (date < visit.gate_in or date > (visit.left else as_of))
    :lump_sum(_) => billed.date >= visit.booked or billed.date >= visit.gate_in
    :move(_) => false
  }
}

// The item stands under `other`, and overlaps the visit or has the id of one of its moves.
pub spec fn is_clash(other: Name, item: Item, visit: Visit, books: Ledger, as_of: Date) -> Bool {
  any billed in books.billed(other) {
    billed.charge.line.item == item
      and is_same_container(billed.container, visit.container)
      and (overlaps(billed, visit, as_of)
        or (item is :move(id) and any move in visit.moves { move.id == id }))
  }
}

// Whether a line that stands under another visit may really be for this one.
fn may_be_for(billed: Billed, visit: Visit, drafts: [Draft], books: Ledger, as_of: Date) -> Bool {
  if not is_same_container(billed.container, visit.container) { return false }

  item = billed.charge.line.item
  match item {
    :storage(date) => visit.gate_in <= date <= (visit.left else as_of)

    // It doesn't say what it's for, so only its date can rule it out.
    :lump_sum(_) => min(visit.booked, visit.gate_in) <= billed.date

    // Each visit may use the same ids for its moves. So a move is only in doubt if it had been made
    // by then, and this run would start to charge for it.
    :move(id) => visit.moves.any(move => move.id == id and move.date <= billed.date)
      and drafts.any(draft => draft.credits is none and draft.lines.any(line => line.item == item))
      and not OwnItems(visit, books).has(item)
  }
}

// What stands under a visit already. A line for another container doesn't count. It isn't a list,
// since a container with many visits has this looked up for each pair of them.
type OwnItems { unread: [Billed], container: Str }

fn OwnItems.new(visit: Visit, books: Ledger) -> OwnItems {
  OwnItems { unread: books.billed(visit.id), container: visit.container }
}

OwnItems is Iterator {
  fn next(edit self) -> read Item? {
    while @unread.first() is some(billed) {
      @unread = @unread[1..]
      if is_same_container(billed.container, @container) { return billed.charge.line.item }
    }

    none
  }
}

// The search for a full run

// None of the lines that stand under `other` overlaps the visit.
pub spec fn is_clear_of(other: Name, visit: Visit, books: Ledger, as_of: Date) -> Bool {
  every billed in books.billed(other) { not overlaps(billed, visit, as_of) }
}

// The visit is in the records, and is still to be rebilled.
pub spec fn is_planned(id: Name, plans: [Plan], visits: [Visit]) -> Bool {
  any at, visit in visits { visit.id == id and plans.get(at) is some(:issue(_)) }
}

// Holds back each visit that may be invoiced under one that a full run leaves alone. There's a plan
// for each of the records' visits, in the same order.
pub fn hold_back_in_full_run(edit plans: List<Plan>, books: Ledger, yard: Yard) {
  require plans.size == yard.records.visits.size
  claim plans.size == yard.records.visits.size
  claim every at, visit in yard.records.visits {
    plans[at] == (old plans)[at]
      or (plans[at] is :held_back(:billed_elsewhere(other, item))
        and not is_planned(other, plans, yard.records.visits)
        and is_clash(other, item, visit, books, yard.records.as_of))
  }

  claim every other: Name {
    is_planned(other, plans, yard.records.visits) or is_checked(other, plans, books, yard.records)
  }

  given = yard.records
  positions = positions_by_container(given.visits)
  var unsettled = left_alone(plans, books, given.visits)
  while unsettled.pop() is some(other) {
    invariant every at, visit in given.visits {
      plans[at] == (old plans)[at]
        or (plans[at] is :held_back(:billed_elsewhere(id, item))
          and not is_planned(id, plans, given.visits)
          and is_clash(id, item, visit, books, given.as_of))
    }

    invariant every id in unsettled { not is_planned(id, plans, given.visits) }
    invariant every id: Name {
      is_planned(id, plans, given.visits)
        or unsettled.has(id)
        or is_checked(id, plans, books, given)
    }

    // The lines of each visit that this holds back stay as they are too, and may hold back another.
    unsettled.append(hold_back_in_full_run_for(other, edit plans, positions, books, yard))
  }
}

// Each visit that's still to be rebilled is clear of `other`.
pub spec fn is_checked(other: Name, plans: [Plan], books: Ledger, given: Records) -> Bool {
  every at, visit in given.visits {
    if plans.get(at) is some(:issue(_)) { is_clear_of(other, visit, books, given.as_of) }
  }
}

// The only change to the plans is that the visits in `held` are held back for a clash with `other`.
spec fn has_held(
  held: [Name],
  other: Name,
  before: [Plan],
  after: [Plan],
  books: Ledger,
  given: Records,
) -> Bool {
  before.size == after.size == given.visits.size
    and (every id in held { not is_planned(id, after, given.visits) })
    and every at, visit in given.visits {
      after[at] == before[at]
        or (held.has(visit.id)
          and after[at] is :held_back(:billed_elsewhere(id, item))
          and id == other
          and is_clash(other, item, visit, books, given.as_of))
    }
}

// Holds back the visits that a line under `other` may be for, and returns their ids.
fn hold_back_in_full_run_for(
  other: Name,
  edit plans: List<Plan>,
  positions: Positions,
  books: Ledger,
  yard: Yard,
) -> List<Name> {
  require plans.size == yard.records.visits.size
  proved require lists_each(positions, yard.records.visits)
  claim has_held(result, other, old plans, plans, books, yard.records)
  claim is_checked(other, plans, books, yard.records)

  given = yard.records
  lines = books.billed(other)
  var held = List<Name>()
  for done, billed in lines {
    invariant has_held(held, other, old plans, plans, books, given)
    invariant every at, visit in given.visits {
      if plans[at] is :issue(_) {
        every n in 0..done { not overlaps(lines[n], visit, given.as_of) }
      }
    }

    nearby = positions.get(container_key(billed.container)) else []
    for tried, at in nearby {
      invariant has_held(held, other, old plans, plans, books, given)
      invariant every i, visit in given.visits {
        if plans[i] is :issue(_) {
          (every n in 0..done { not overlaps(lines[n], visit, given.as_of) })
            and not (nearby[..tried].has(i) and overlaps(billed, visit, given.as_of))
        }
      }

      visit = given.visits[at]
      if plans[at] is :issue(drafts) and may_be_for(billed, visit, drafts, books, given.as_of) {
        plans[at] = :held_back(:billed_elsewhere(other, billed.charge.line.item))
        held.push(visit.id)
      }
    }
  }

  held
}

// The ids of the invoiced visits that are held back, or aren't in the records.
fn left_alone(plans: [Plan], books: Ledger, visits: [Visit]) -> List<Name> {
  require plans.size == visits.size
  claim every id in result { not is_planned(id, plans, visits) }
  claim every id: Name {
    is_planned(id, plans, visits) or result.has(id) or books.billed(id).is_empty()
  }

  var rebilled = Set<Name>()
  for at, visit in visits {
    invariant every id: Name {
      rebilled.has(id) == any i in 0..at { visits[i].id == id and plans[i] is :issue(_) }
    }

    if plans[at] is :issue(_) { rebilled.add(visit.id) }
  }

  books.visits().filter(id => not rebilled.has(id))
}

// Where each container's visits are in the records, by its key.
type Positions = Map<Text, List<Size>>

spec fn lists_each(positions: Positions, visits: [Visit]) -> Bool {
  every at, visit in visits {
    (positions.get(container_key(visit.container)) else []).has(at)
  }
}

fn positions_by_container(visits: [Visit]) -> Positions {
  claim lists_each(result, visits)

  var positions = Positions()
  for at, visit in visits {
    invariant lists_each(positions, visits[..at])

    positions.get_or_insert(container_key(visit.container), []).push(at)
  }

  positions
}

// The further search for a run for one visit

spec fn is_day_of(billed: Billed, visit: Visit, as_of: Date) -> Bool {
  billed.charge.line.item is :storage(_) and overlaps(billed, visit, as_of)
}

// None of the lines is for a day of the visit's stay that stands under `other`.
pub spec fn has_no_day_of(
  other: Name,
  lines: [Line],
  visit: Visit,
  books: Ledger,
  as_of: Date,
) -> Bool {
  every billed in books.billed(other) {
    if is_day_of(billed, visit, as_of) {
      every line in lines { line.item != billed.charge.line.item }
    }
  }
}

// Why a visit's drafts can't be issued without the other visits' plans, or none if they can. Until
// another visit is rebilled, the lines that its plan would credit still stand.
pub fn reason_to_wait_in_one_visit_run(
  visit: Visit,
  drafts: [Draft],
  plans: [Plan],
  books: Ledger,
  given: Records,
) -> Reason? {
  require plans.size == given.visits.size
  claim if result is some(reason) {
    reason is :billed_elsewhere(other, item)
      and other != visit.id
      and is_clash(other, item, visit, books, given.as_of)
  }

  claim if result is none {
    every at, other in given.visits {
      every draft in drafts {
        if other.id != visit.id and plans[at] is :issue(_) and draft.credits is none {
          has_no_day_of(other.id, draft.lines, visit, books, given.as_of)
        }
      }
    }
  }

  invoiced = invoiced_items(drafts)
  is_any_new = not Set.of(OwnItems(visit, books).map(item => copy item)).has_all(invoiced)
  for at, other in given.visits {
    invariant every i in 0..at {
      if given.visits[i].id != visit.id and plans[i] is :issue(_) {
        every billed in books.billed(given.visits[i].id) {
          not (is_day_of(billed, visit, given.as_of) and invoiced.has(billed.charge.line.item))
        }
      }
    }

    if other.id == visit.id { continue }

    // If it's held back, `hold_back_in_full_run` has looked at its lines.
    :issue(waiting) = plans[at] else continue
    lines = books.billed(other.id)
    for done, billed in lines {
      invariant every n in 0..done {
        not (is_day_of(lines[n], visit, given.as_of) and invoiced.has(lines[n].charge.line.item))
      }

      if not may_be_for(billed, visit, drafts, books, given.as_of) { continue }

      item = billed.charge.line.item
      may_repeat = match item {
        :storage(_) => invoiced.has(item)
        :lump_sum(_) => is_any_new

        // One that isn't to be credited is the other visit's own move, which has the same id.
        :move(_) => waiting.any(
          draft => draft.credits == billed.invoice and draft.lines.has(billed.charge.line)
        )
      }

      if may_repeat { return :billed_elsewhere(other.id, item) }
    }
  }

  none
}

fn invoiced_items(drafts: [Draft]) -> Set<Item> {
  claim every draft in drafts {
    every line in draft.lines { draft.credits is not none or result.has(line.item) }
  }

  var items = Set<Item>()
  for draft in drafts {
    if draft.credits is none { items.extend(draft.lines.map(line => line.item)) }
  }

  items
}
