// The terminal's records, once they're known to agree with each other.
import time { Date }
import ./blame { Cause }
import ./records { Name, Records, Ruling, Sailing, Visit, container_key, is_same_container }
import ./tariff { Tariff }

pub type Mistake =
  | repeated_id(Name)
  | repeated_tariff(container_type: Text, from: Date)
  | no_tariff(visit: Name)
  | unknown_sailing(Name)
  | unknown_delay(Name)
  | shipper_blamed_for_ship(change: Name)
  | after_as_of(id: Name, Date)
  | overlapping_visits(Name, Name)

pub Mistake is Shown {
  fn text(self) -> Text {
    match self {
      :repeated_id(id) => "the id {id} is used twice"
      :repeated_tariff(container_type, from) => "two tariffs for {container_type} start on {from}"
      :no_tariff(visit) => "no tariff applies to {visit} on the day of its gate-in"
      :unknown_sailing(id) => "there's no sailing {id}"
      :unknown_delay(id) => "a ruling names {id}, which isn't a sailing change, a roll or a hold"
      :shipper_blamed_for_ship(id) => "a ruling blames a shipper for the sailing change {id}"
      :after_as_of(id, date) => "{id} has the date {date}, which is after as_of"
      :overlapping_visits(a, b) => "{a} and {b} have the same container in the yard at once"
    }
  }
}

pub type Yard {
  pub readonly records: Records,
  sailings: Map<Text, Sailing>,
  causes: Map<Text, Cause>,  // By the delay's id.
}
  claim has_distinct_ids(@records.visits)
  claim has_separate_stays(@records)
  claim follows_rulings(@causes, @records.rulings)

spec fn has_distinct_ids(visits: [Visit]) -> Bool {
  every later in 0..visits.size {
    every earlier in 0..later { visits[earlier].id != visits[later].id }
  }
}

// No day of a container belongs to two of its visits.
spec fn has_separate_stays(records: Records) -> Bool {
  every one in records.visits {
    every other in records.visits {
      if is_same_container(one.container, other.container) and one.id != other.id {
        (one.left else records.as_of) < other.gate_in
          or (other.left else records.as_of) < one.gate_in
      }
    }
  }
}

// Each delay that was ruled on has the cause from a ruling of its latest date, and no other has
// one.
spec fn follows_rulings(causes: Map<Text, Cause>, rulings: [Ruling]) -> Bool {
  (every ruling in rulings { causes.has(ruling.delay) }) and every delay, cause in causes {
    any ruling in rulings {
      ruling.delay == delay
        and ruling.cause == cause
        and every other in rulings { other.delay != delay or other.date <= ruling.date }
    }
  }
}

pub fn Yard.new(take records: Records) -> Yard fails Mistake {
  claim if succeeds { result.records == old records }

  check_ids(records)
  check_dates(records)
  check_overlaps(records)
  sailings = Map.of(records.sailings, sailing => (Text(sailing.id), sailing))
  for visit in records.visits {
    if find_tariff(records.tariffs, visit) is none { fail Mistake.no_tariff(visit.id) }
    for id in [visit.sailing] + visit.rolls.filter_map(roll => roll.to) {
      if not sailings.has(id) { fail Mistake.unknown_sailing(id) }
    }
  }

  causes = ruled_causes(records)
  Yard { records, sailings, causes }
}

// The id has to come from one of this yard's visits.
pub fn Yard.sailing(self, id: Str) -> read Sailing {
  @sailings.get(id) else panic("Yard.new checked each visit's sailings")
}

// The visit has to be one of this yard's.
pub fn Yard.tariff(self, visit: Visit) -> Tariff {
  claim is_in_force(result, @records.tariffs, visit)

  find_tariff(@records.tariffs, visit) else panic("Yard.new checked that each visit has a tariff")
}

// Returns none if there's no ruling on the delay yet.
pub fn Yard.cause(self, delay: Str) -> Cause? {
  claim (result is none) == every ruling in @records.rulings { ruling.delay != delay }
  claim if result is some(cause) {
    any ruling in @records.rulings {
      ruling.delay == delay
        and ruling.cause == cause
        and every other in @records.rulings { other.delay != delay or other.date <= ruling.date }
    }
  }

  @causes.get(delay)
}

spec fn has_started(tariff: Tariff, visit: Visit) -> Bool {
  tariff.container_type == visit.container_type and tariff.from <= visit.gate_in
}

// It's the latest of the tariffs for the container's type that had started by its gate-in.
pub spec fn is_in_force(tariff: Tariff, tariffs: [Tariff], visit: Visit) -> Bool {
  tariffs.has(tariff) and has_started(tariff, visit) and every other in tariffs {
    if has_started(other, visit) { other.from <= tariff.from }
  }
}

// The tariff at gate-in holds for the whole stay, so that a roll can't move it to a dearer one.
fn find_tariff(tariffs: [Tariff], visit: Visit) -> Tariff? {
  claim (result is none) == not tariffs.any(tariff => has_started(tariff, visit))
  claim if result is some(found) { is_in_force(found, tariffs, visit) }

  tariffs
    .filter(
      tariff => tariff.container_type == visit.container_type and tariff.from <= visit.gate_in
    )
    .max_by(tariff => tariff.from)
}

fn change_ids(records: Records) -> List<Name> {
  records.sailings.flat_map(sailing => sailing.changes.map(change => change.id))
}

fn delay_ids(records: Records) -> List<Name> {
  change_ids(records)
    + records.visits.flat_map(visit => visit.rolls.map(roll => roll.id))
    + records.visits.flat_map(visit => visit.holds.map(hold => hold.id))
}

// The latest ruling on each delay stands.
fn ruled_causes(records: Records) -> Map<Text, Cause> {
  claim if succeeds { follows_rulings(result, records.rulings) }

  changes = Set.of(change_ids(records))
  delays = Set.of(delay_ids(records))
  var causes = Map<Text, Cause>()
  in_order = records.rulings.sorted_by(ruling => ruling.date)
  for at, ruling in in_order {
    invariant follows_rulings(causes, in_order[..at])

    if not delays.has(ruling.delay) { fail Mistake.unknown_delay(ruling.delay) }

    // It would fall on every shipper that has a container booked on that ship.
    if ruling.cause == :shipper and changes.has(ruling.delay) {
      fail Mistake.shipper_blamed_for_ship(ruling.delay)
    }

    causes[ruling.delay] = ruling.cause
  }

  causes
}

fn check_ids(records: Records) {
  check_unique(records.sailings.map(sailing => sailing.id))
  check_unique(records.visits.map(visit => visit.id))
  check_unique(delay_ids(records))
  for visit in records.visits { check_unique(visit.moves.map(move => move.id)) }
  var starts = Set<(Text, Date)>()
  for tariff in records.tariffs {
    if not starts.add((tariff.container_type, tariff.from)) {
      fail Mistake.repeated_tariff(tariff.container_type, tariff.from)
    }
  }
}

fn check_unique(ids: [Name]) {
  claim succeeds == every later in 0..ids.size {
    every earlier in 0..later { ids[earlier] != ids[later] }
  }

  var seen = Set<Name>()
  for at, id in ids {
    invariant every other: Name { seen.has(other) == ids[..at].has(other) }
    invariant every later in 0..at {
      every earlier in 0..later { ids[earlier] != ids[later] }
    }

    if not seen.add(id) { fail Mistake.repeated_id(id) }
  }
}

// A mistyped year would otherwise bill days that haven't come, or make a ruling stand for ever.
fn check_dates(records: Records) {
  claim if succeeds {
    every visit in records.visits { visit.gate_in <= records.as_of }
  }

  as_of = records.as_of
  for ruling in records.rulings { check_past(ruling.delay, [ruling.date], as_of) }
  for sailing in records.sailings {
    for change in sailing.changes { check_past(change.id, [change.announced], as_of) }
  }

  for visit in records.visits {
    check_past(visit.id, [visit.booked, visit.gate_in, visit.ready, visit.left], as_of)
    for roll in visit.rolls { check_past(roll.id, [roll.date], as_of) }
    for hold in visit.holds { check_past(hold.id, [hold.placed, hold.released], as_of) }
    for move in visit.moves { check_past(move.id, [move.date], as_of) }
  }
}

fn check_past(id: Name, dates: [Date?], as_of: Date) {
  for known in dates {
    if known is some(date) and date > as_of { fail Mistake.after_as_of(id, date) }
  }
}

// A visit that was entered twice, under two ids, would be billed twice.
fn check_overlaps(records: Records) {
  proved require every visit in records.visits { visit.gate_in <= records.as_of }
  claim if succeeds { has_separate_stays(records) }

  visits = records.visits.sorted_by(visit => (container_key(visit.container), visit.gate_in))
  for at in 1..visits.size {
    invariant every j in 0..min(at, visits.size) {
      every i in 0..j {
        if is_same_container(visits[i].container, visits[j].container) {
          (visits[i].left else records.as_of) < visits[j].gate_in
        }
      }
    }

    earlier = visits[at - 1]
    later = visits[at]
    if is_same_container(earlier.container, later.container)
        and later.gate_in <= (earlier.left else records.as_of) {
      fail Mistake.overlapping_visits(earlier.id, later.id)
    }
  }
}
