// Finds the visits that may have been invoiced already, under another visit's id. If that other
// visit isn't being rebilled, nothing would credit those lines, and they'd be billed again.
import time { Date }
import ./documents { Item }
import ./ledger { Ledger }
import ./records { Name, Records, Visit }

// The item stands under the visit `other`.
pub data Clash { other: Name, item: Item }

// Returns the clashes by the id of the visit that has to wait. `held` has the visits that are held
// back for other reasons.
pub fn find(books: Ledger, given: Records, held: Set<Name>) -> Map<Name, Clash> {
  listed = Set.of(given.visits.map(visit => visit.id))
  containers = containers_by_visit(books, given)
  positions = positions_by_container(given.visits)
  var clashes = Map<Name, Clash>()
  var unsettled = containers.keys().filter(id => held.has(id) or not listed.has(id))
  while unsettled.pop() is some(other) {
    for container in containers.get(other) else [] {
      for at in positions.get(container) else [] {
        visit = given.visits[at]
        if held.has(visit.id) or clashes.has(visit.id) { continue }

        // This visit's own lines now stay as they are too, and may hold back another.
        if covering_item(books, other, visit, given.as_of) is some(item) {
          clashes[visit.id] = Clash { other, item }
          unsettled.push(visit.id)
        }
      }
    }
  }

  clashes
}

// A visit has several containers if the number was corrected after it was invoiced.
fn containers_by_visit(books: Ledger, given: Records) -> Map<Name, List<Name>> {
  var containers = Map<Name, List<Name>>()
  for document in books.documents {
    containers.get_or_insert(document.visit, []).push_unique(document.container)
  }

  for visit in given.visits {
    containers.get_or_insert(visit.id, []).push_unique(visit.container)
  }

  containers
}

fn positions_by_container(visits: [Visit]) -> Map<Name, List<Size>> {
  var positions = Map<Name, List<Size>>()
  for at, visit in visits { positions.get_or_insert(visit.container, []).push(at) }
  positions
}

// The first item that stands under `other` and may be for this visit.
fn covering_item(books: Ledger, other: Name, visit: Visit, as_of: Date) -> Item? {
  invoiced = try books.last_issued(other)
  covering = books.billed(other).first_where(billed => match billed.charge.line.item {
    :storage(date) => visit.gate_in <= date <= (visit.left else as_of)

    // It doesn't say what it's for, so only its date can rule it out.
    :lump_sum(_) => min(visit.booked, visit.gate_in) <= invoiced

    // Each visit may use the same ids for its moves. So a move isn't in doubt if it came later, or
    // stands under its own visit already.
    :move(id) => visit.moves.any(move => move.id == id and move.date <= invoiced)
      and not books.billed(visit.id).any(own => own.charge.line.item == :move(id))
  })

  covering?.charge.line.item
}
