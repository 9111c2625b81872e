// Lists what one container was told about its departure, from its rolls and its ships' changes.
import time { Date, DayNumber }
import ./records { Name, Roll, Sailing, SailingChange, Visit }
import ./yard { Yard }

// A roll or a sailing change. `departs` is none if it left the container with no ship.
pub data Notice { id: Name, date: DayNumber, departs: DayNumber?, was_ready: Bool }

// `booked` is the departure that the container was first booked for. The notices are in order.
pub data Schedule { booked: DayNumber, notices: List<Notice> }

// The visit has to be one of the yard's.
pub fn Schedule.new(yard: Yard, visit: Visit) -> Schedule {
  // Papers that are completed after the container left never make it ready on time.
  claim every notice in result.notices {
    if notice.was_ready { had_papers_in_yard(visit) }
  }

  as_of = yard.records.as_of
  rolls = visit.rolls.sorted_by(roll => roll.date)
  booking = leg_of(yard.sailing(visit.sailing), visit.booked, rolls.first()?.date else as_of)

  // The roll at each position ends the leg at that position, and starts the next.
  var legs: List<Leg?> = [booking]
  for at, roll in rolls {
    until = rolls.get(at + 1)?.date else as_of
    legs.push(roll.to.map(id => leg_of(yard.sailing(id), roll.date, until)))
  }

  was_ready = readiness(visit, legs, rolls, yard)
  var notices = booking.notices(was_ready[0])
  for at, roll in rolls {
    invariant had_papers_in_yard(visit) or every notice in notices { not notice.was_ready }

    notices.push(Notice(roll.id, roll.date, legs[at + 1]?.departs, was_ready[at]))
    if legs[at + 1] is some(leg) { notices.append(leg.notices(was_ready[at + 1])) }
  }

  Schedule { booked: booking.departs.day_number(), notices }
}

// Whether the container counts as ready on time for each leg. A leg is none if it had no ship.
fn readiness(visit: Visit, legs: [Leg?], rolls: [Roll], yard: Yard) -> List<Bool> {
  require legs.size == rolls.size + 1
  claim had_papers_in_yard(visit) or every is_ready in result { not is_ready }

  // Meeting any cutoff that was announced counts, so that a change can't make a shipper late.
  var was_ready =
    legs.map(leg => cutoffs(leg, visit.left).any(cutoff => is_ready_on(visit, cutoff, yard)))

  // Nor can somebody else's roll. If that came before a cutoff was over, the next ship's will do.
  for at, roll in reverse rolls {
    is_excused = legs[at] is none
      or (yard.cause(roll.id) != :shipper
        and cutoffs(legs[at], visit.left).any(cutoff => roll.date <= cutoff))
    if is_excused and was_ready[at + 1] { was_ready[at] = true }
  }

  // Once a container has been ready on time, it stays so for each later ship.
  for at in 1..legs.size {
    if was_ready[at - 1] { was_ready[at] = true }
  }

  was_ready
}

fn Notice.new(id: Name, date: Date, departs: Date?, was_ready: Bool) -> Notice {
  Notice { id, date: date.day_number(), departs: departs?.day_number(), was_ready }
}

// A sailing as one container saw it: its dates when the container was put on it, and the changes
// since then that count for the container.
data Leg { cutoff: Date, departs: Date, changes: List<SailingChange> }

// The container is put on the ship on `from`. `until` is the day that it's rolled off, or `as_of`
// if it never is.
fn leg_of(sailing: Sailing, from: Date, until: Date) -> Leg {
  changes = sailing.changes.sorted_by(change => change.announced)
  known = changes.last_where(change => change.announced < from)
  Leg {
    cutoff: known?.cutoff else sailing.cutoff,
    // If the ship was overdue, the days until the container was put on it aren't the ship's doing.
    departs: max(known?.departs else sailing.departs, from),
    changes: counted_changes(changes, sailing.departs, from, until),
  }
}

// A change counts for a leg if it's announced during it. A later one counts too if it replaces a
// departure that was overdue when the leg ended. It's dated that day, so that a line gains nothing
// by keeping quiet. The last leg has none of those, since no change is announced after `as_of`.
// `changes` has to be in order.
fn counted_changes(
  changes: [SailingChange],
  scheduled: Date,
  from: Date,
  until: Date,
) -> List<SailingChange> {
  var counted = List<SailingChange>(), replaced = scheduled
  for change in changes {
    if from <= change.announced <= until {
      counted.push(change)
    } else if replaced < until < change.announced {
      counted.push(SailingChange { ..change, announced: until })
    }

    replaced = change.departs
  }

  counted
}

fn Leg.notices(self, was_ready: Bool) -> List<Notice> {
  @changes.map(change => Notice(change.id, change.announced, change.departs, was_ready))
}

// A cutoff after the container left only counts if it had been announced by the day that it left.
fn cutoffs(leg: Leg?, left: Date?) -> List<Date> {
  booked = leg else return []
  counted = booked.changes.filter(
    change => not (left is some(day) and day < change.cutoff and day < change.announced)
  )

  [booked.cutoff] + counted.map(change => change.cutoff)
}

// Only a hold that's ruled the shipper's makes it late, so one with no ruling yet doesn't. If it
// left before the cutoff, it's judged as it was at the end of that day.
fn is_ready_on(visit: Visit, cutoff: Date, yard: Yard) -> Bool {
  ready = visit.ready else return false
  day = min(cutoff, visit.left else cutoff)
  is_held = visit.holds.any(hold => {
    hold.placed <= day
      and not (hold.released is some(released) and released <= day)
      and yard.cause(hold.id) == :shipper
  })

  visit.gate_in <= day and ready <= day and not is_held
}

spec fn had_papers_in_yard(visit: Visit) -> Bool {
  visit.ready is some(ready) and ready <= (visit.left else ready)
}

// Whether the first `count` notices had the container due to leave before this day. A notice can't
// give back a day that had already come.
pub spec fn Schedule.was_due_before(self, count: Int, day: Int) -> Bool {
  decreases max(count, 0)

  notice = @notices.get(count - 1) else return @booked < day
  notice.departs is some(departs)
    and departs < day
    and (notice.date < day or @was_due_before(count - 1, day))
}

// A day is extra if the container was ever due to leave before it.
pub spec fn Schedule.is_extra(self, day: Int) -> Bool {
  any count in 0..=@notices.size { @was_due_before(count, day) }
}

// The container was due to be gone by this day until the notice at `at`, and never was again.
pub spec fn Schedule.adds_day(self, at: Int, day: Int) -> Bool {
  @was_due_before(at, day)
    and every count in at + 1..=@notices.size { not @was_due_before(count, day) }
}

// On this day a container that had been ready on time was waiting because of a sailing change, or a
// roll that its shipper didn't cause.
pub spec fn Schedule.waits_for_ship(self, yard: Yard, day: Int) -> Bool {
  any at, notice in @notices {
    @adds_day(at, day) and notice.was_ready and yard.cause(notice.id) != :shipper
  }
}
