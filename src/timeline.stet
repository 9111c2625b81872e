// Works out a container's delays from its booking, its rolls, its ships' changes and its holds.
import time { Date, DayNumber }
import ./blame { Delay }
import ./records { Name, Sailing, SailingChange, Visit }
import ./storage { Stay }
import ./yard { Yard }

// This delay matters to the bill, and nobody has ruled on it yet.
pub data Unruled { delay: Text }

// The end of a delay that's still going on.
const open_ended = Int.max_value()

// A delay, before its ruling is looked up. It has no days if `last` is before `first`.
data Span { id: Name, first: Int, last: Int, is_ready_and_waiting: Bool }

// Each sailing change and each roll moves the day that the container is due to leave, and the days
// that it adds are its span. So these spans never overlap each other. `planned` is the earliest day
// that it was ever due to leave, so a later ship that it gave up can't hide the next one's delay.
type Waits { planned: DayNumber, due: Int, spans: List<Span> = [] }

fn Waits.reschedule(edit self, id: Name, date: Date, departs: Date?, was_ready: Bool) {
  // The days that had already passed can't be given back, even if the new ship is overdue.
  due = if departs is some(day) {
    max(day.day_number(), min(@due, date.day_number()))
  } else {
    open_ended
  }

  for edit span in @spans { span.last = min(span.last, due) }
  first = if @due == open_ended { open_ended } else { @due + 1 }
  @spans.push(Span { id, first, last: due, is_ready_and_waiting: was_ready })
  @due = due
  @planned = min(@planned, due)
}

// A sailing as one container saw it: its dates when the container was put on it, and the changes
// from then until the container was taken off.
data Leg { cutoff: Date, departs: Date, changes: List<SailingChange> }

fn leg_of(sailing: Sailing, from: Date, until: Date) -> Leg {
  changes = sailing.changes.sorted_by(change => change.announced)
  known = changes.last_where(change => change.announced < from)
  Leg {
    cutoff: known?.cutoff else sailing.cutoff,
    departs: known?.departs else sailing.departs,
    changes: changes.filter(change => from <= change.announced <= until),
  }
}

// Meeting any cutoff that was announced counts, so that a change can't make a shipper late.
fn is_ready_for(visit: Visit, leg: Leg) -> Bool {
  is_ready_on(visit, leg.cutoff) or leg.changes.any(change => is_ready_on(visit, change.cutoff))
}

fn is_ready_on(visit: Visit, cutoff: Date) -> Bool {
  ready = visit.ready else return false
  is_held = visit.holds.any(hold => {
    hold.placed <= cutoff and not (hold.released is some(released) and released <= cutoff)
  })

  visit.gate_in <= cutoff and ready <= cutoff and not is_held
}

pub type Timeline {
  first: DayNumber,
  last: DayNumber,
  planned_departure: DayNumber,
  spans: List<Span>,
}

// The visit has to be one of the yard's.
pub fn Timeline.new(yard: Yard, visit: Visit) -> Timeline {
  as_of = yard.records.as_of
  rolls = visit.rolls.sorted_by(roll => roll.date)
  booking = leg_of(yard.sailing(visit.sailing), visit.booked, rolls.first()?.date else as_of)
  var waits = Waits { planned: booking.departs.day_number(), due: booking.departs.day_number() }

  // Once a container has been ready on time, it stays so for each later ship.
  var was_ready = is_ready_for(visit, booking)
  waits.follow(booking, was_ready)
  for at, roll in rolls {
    sailing = roll.to else {
      waits.reschedule(roll.id, roll.date, none, was_ready)
      continue
    }

    leg = leg_of(yard.sailing(sailing), roll.date, rolls.get(at + 1)?.date else as_of)
    waits.reschedule(roll.id, roll.date, leg.departs, was_ready)
    was_ready = was_ready or is_ready_for(visit, leg)
    waits.follow(leg, was_ready)
  }

  holds = visit.holds.map(hold => Span {
    id: hold.id,
    first: hold.placed.day_number(),
    last: if hold.released is some(released) { released.day_number() } else { open_ended },
    is_ready_and_waiting: false,
  })

  Timeline {
    first: visit.gate_in.day_number(),
    last: (visit.left else as_of).day_number(),
    planned_departure: waits.planned,
    spans: waits.spans + holds,
  }
}

fn Waits.follow(edit self, leg: Leg, was_ready: Bool) {
  for change in leg.changes {
    @reschedule(change.id, change.announced, change.departs, was_ready)
  }
}

pub fn Timeline.has_delay(self, id: Str) -> Bool { @spans.any(span => span.id == id) }

// Only the delays that cover one of the container's extra days need a ruling.
pub fn Timeline.stay(self, yard: Yard) -> Stay {
  var delays = List<Delay>()
  for span in @spans {
    first = max(span.first, max(@first, @planned_departure + 1))
    last = min(span.last, @last)
    if first > last { continue }

    cause = yard.cause(span.id) else fail Unruled { delay: span.id }
    protects_shipper = span.is_ready_and_waiting and cause != :shipper
    delays.push(Delay { id: span.id, first, last, cause, protects_shipper })
  }

  Stay { first: @first, last: @last, planned_departure: @planned_departure, delays }
}
