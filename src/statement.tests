import json
import ./blame { Cause, Party }
import ./money { Money }
import ./records { Hold, Move, Name, Records, Roll, Ruling, Sailing, SailingChange }
import ./samples { change, march, on_schedule, ruling }
import ./statement_model as model
import ./storage { Outcome }
import ./stories { Few, Fortnight, Ship, ShipCause, Story }

fn statement_of(given: Records, at: Int = 0) -> Statement {
  checked = Yard(given)
  Statement(checked, checked.records.visits[at])
}

type Decision = billed(Statement) | held_back(Undecided)

fn decision(given: Records, at: Int) -> Decision {
  checked = Yard(given)
  statement = Statement(checked, checked.records.visits[at]) catch why { return :held_back(why) }
  :billed(statement)
}

// The opposite of `march`.
fn day_of(date: Date) -> Int { date.day_number() - march(0).day_number() }

fn last_departure(sailing: Sailing) -> Date {
  sailing.changes.sorted_by(each => each.announced).last()?.departs else sailing.departs
}

test "a visit isn't billed on a guess" {
  var given = on_schedule()
  given.visits[0].left = march(17)
  expect statement_of(given) fails Undecided.unexplained(march(11))

  given.visits[0].rolls = [Roll { id: "R", date: march(10), to: "B" }]
  expect statement_of(given) fails Undecided.unruled("R")

  given.sailings[2].changes = [change("C late", 9, 26)]
  given.rulings = [ruling("R", :line), ruling("C late", :line)]
  given.visits[0].moves = [Move { id: "M", date: march(12), kind: :shift, delay: "C late" }]
  expect statement_of(given) fails Undecided.foreign_delay("M", "C late")
}

fn shipper_total(given: Records, at: Int = 0) -> Money {
  found = statement_of(given, at)
  found.days.filter(day => day.outcome == :charged(:shipper)).sum(day => day.rate - day.relief)
    + found.moves.filter(move => move.outcome == :charged(:shipper)).sum(move => move.price)
}

// The ship is late, customs holds the container for the shipper's fault while it waits, and then
// the shipper has it rolled to a ship that leaves a week after that one.
fn late_ship_then_own_roll(days_late: Int, gate_in: Int) -> Records {
  var given = on_schedule()
  departs = 10 + days_late
  given.as_of = march(60)
  given.sailings[0].changes = [change("late", 5, departs)]
  given.sailings[1] = Sailing { id: "B", cutoff: march(departs + 5), departs: march(departs + 7) }
  edit visit = given.visits[0]
  visit.gate_in = march(gate_in)
  visit.left = march(departs + 7)
  visit.holds = [Hold { id: "H", placed: march(9), released: march(departs) }]
  visit.rolls = [Roll { id: "R", date: march(departs), to: "B" }]
  visit.moves =
    List.filled_by(days_late, at => Move { id: "M{at}", date: march(11 + at), kind: :shift })
  given.rulings = [ruling("late", :line), ruling("H", :shipper), ruling("R", :shipper)]
  given
}

test "however late the ship is, a shipper that met the cutoff pays the same" {
  gate_in = each(2, 5, 8)
  expect shipper_total(late_ship_then_own_roll(each(1..20), gate_in))
    == shipper_total(late_ship_then_own_roll(0, gate_in))
}

// For each announcement: the days since the one before, and how much further the ship slips.
type Slips = List<(Fortnight, Few)> where it.size <= 3

test "however late that's announced, and in however many steps, the shipper pays the same" (
  slips: Slips,
) {
  var changes = List<SailingChange>(), announced = 5, departs = 10
  for at, (silence, days) in slips {
    announced += silence
    departs += days + 1
    changes.push(change(if at == 0 { "late" } else { "later {at}" }, announced, departs))
  }

  if changes.is_empty() { return }

  var given = late_ship_then_own_roll(departs - 10, 5)
  given.rulings.append(changes[1..].map(later => ruling(later.id, :line)))
  given.sailings[0].changes = changes
  expect shipper_total(given) == shipper_total(late_ship_then_own_roll(0, 5))
}

// It compares two bills. The ship is one that the container never went back to.
test "nobody gains by keeping quiet about an overdue ship until a container is off it" (
  story: Story,
  silence: Fortnight,
  days_late: Fortnight,
  cause: ShipCause,
) {
  given = Records { ..story.records(), as_of: march(80) }
  for at, visit in given.visits {
    ships: List<Name?> = [visit.sailing] + visit.rolls.map(roll => roll.to)
    for leg, roll in visit.rolls {
      ship = given.sailings.find_where(sailing => sailing.id == ships[leg]) else continue
      was_due = last_departure(given.sailings[ship])
      is_overdue = was_due < roll.date
        and given.sailings[ship].changes.all(each => each.announced <= roll.date)
      if not is_overdue or ships[leg + 1..].has(ships[leg]) { continue }

      (rolled, departs) = (day_of(roll.date), day_of(was_due) + days_late)
      var prompt = copy given
      prompt.rulings.push(ruling("slip", cause))
      var tardy = copy prompt
      prompt.sailings[ship].changes.push(change("slip", rolled, departs))
      tardy.sailings[ship].changes.push(change("slip", rolled + 1 + silence, departs))
      expect decision(tardy, at) == decision(prompt, at)
    }
  }
}

// Who pays for each day, from the 8th on.
fn payers(given: Records, at: Int = 0) -> Text {
  words = statement_of(given, at).days.filter(day => day.date >= march(8)).map(day => {
    if day.outcome is :charged(party) { Text(party.name) } else { "-" }
  })

  words.join(" ")
}

// It's booked for the 17th and moved to the ship of the 10th, which then slips to the 16th.
fn moved_to_earlier_ship(moved: Int, announced: Int) -> Records {
  var given = on_schedule()
  given.sailings[0].changes = [change("late", announced, 16)]
  edit visit = given.visits[0]
  visit.sailing = "B"
  visit.left = march(16)
  visit.rolls = [Roll { id: "R", date: march(moved), to: "A" }]
  given.rulings = [ruling("late", :line)]
  given
}

test "a ship's delay isn't the shipper's, even on days that its first booking would have had" {
  expect payers(moved_to_earlier_ship(5, 9))
    == "shipper shipper shipper line line line line line line"
}

test "a ship that was overdue isn't blamed for the days before the container was put on it" {
  expect payers(moved_to_earlier_ship(13, 14))
    == "shipper shipper shipper shipper shipper shipper line line line"
}

test "nor is it blamed for those days if the container was booked on it late" {
  var given = on_schedule()
  given.sailings[0].changes = [change("late", each(13, 14), 16)]
  given.visits[0].left = march(16)
  given.visits[0].booked = march(13)
  given.rulings = [ruling("late", :line)]
  expect payers(given) == "shipper shipper shipper shipper shipper shipper line line line"
}

test "a roll to a ship that's overdue has the days until the container was put on that ship" {
  var given = on_schedule()
  given.sailings[1].changes = [change("late", each(19, 20), 21)]
  given.visits[0].left = march(21)
  given.visits[0].rolls = [Roll { id: "R", date: march(19), to: "B" }]
  given.rulings = [ruling("R", :terminal), ruling("late", :line)]
  expect payers(given) == "shipper ".repeat(3) + "terminal ".repeat(9) + "line line"
}

test "one sailing change is a delay for those who were on the ship, and protects those who were ready" {
  var given = on_schedule()
  given.sailings[0].changes = [change("late", 9, 13)]
  waiting = Visit {
    ..given.visits[0],
    left: march(13),
    holds: [Hold { id: "H1", placed: march(12) }],
  }

  given.visits = [
    waiting,
    Visit {
      ..waiting,
      id: "V2",
      container: "C2",
      ready: none,
      holds: [Hold { id: "H2", placed: march(12) }],
    },
    Visit { ..waiting, id: "V3", container: "C3", booked: march(10), holds: [] },
  ]
  given.rulings = [ruling("late", :line), ruling("H1", :shipper), ruling("H2", :shipper)]
  expect payers(given, 0) == "shipper shipper shipper line line line"
  expect payers(given, 1) == "shipper shipper shipper line shipper shipper"
  expect payers(given, 2) == "shipper shipper shipper shipper shipper shipper"
}

// It misses the first ship's cutoff on the 8th, and meets the second's on the 15th. In between it's
// held for the shipper's fault.
fn ready_for_second_ship(take rolls: List<Roll>) -> Records {
  var given = on_schedule()
  edit visit = given.visits[0]
  visit.left = march(17)
  visit.ready = march(13)
  visit.holds = [Hold { id: "H", placed: march(11), released: march(14) }]
  visit.rolls = rolls
  given.rulings = [ruling("R", :line), ruling("H", :shipper)]
  given
}

// The line leaves it with no ship on the 10th, and it's put on the ship of the 24th.
fn left_behind(take later_rolls: List<Roll>, take later_rulings: List<Ruling>) -> Records {
  var given = on_schedule()
  given.visits[0].left = march(24)
  given.visits[0].rolls = later_rolls + [Roll { id: "R", date: march(10) }]
  given.rulings = later_rulings + [ruling("R", :line)]
  given
}

test "a later roll holds it back only if another party is blamed, and there's a day in doubt" {
  (day, cause, is_held) = each<(Int, Cause?, Bool)>(
    (23, :shipper, true),
    (23, :terminal, true),
    (23, :line, false),
    (23, :nobody, false),
    (23, none, false),
    (24, :shipper, false),
  )
  rulings: List<Ruling> = if cause is some(found) { [ruling("later", found)] } else { [] }
  given = left_behind([Roll { id: "later", date: march(day), to: "C" }], rulings)
  if is_held {
    expect statement_of(given) fails Undecided.unknown_offer("R", "later")
  } else {
    expect payers(given) == "shipper ".repeat(3) + "line ".repeat(14).trim()
  }
}

test "of several reasons to refuse a statement, each is given only once those before it are mended" {
  var given =
    left_behind([Roll { id: "later", date: march(11), to: "C" }], [ruling("later", :shipper)])
  given.visits[0].left = march(25)
  given.visits[0].holds = [
    Hold { id: "extra", placed: march(12), released: march(12) },
    Hold { id: "planned", placed: march(4), released: march(4) },
  ]
  given.visits[0].moves = [Move { id: "M", date: march(4), kind: :inspect, delay: "other" }]
  expect statement_of(given) fails Undecided.foreign_delay("M", "other")

  given.visits[0].moves[0].delay = "planned"
  expect statement_of(given) fails Undecided.unruled("extra")

  given.rulings.push(ruling("extra", :nobody))
  expect statement_of(given) fails Undecided.unexplained(march(25))

  given.visits[0].left = march(24)
  expect statement_of(given) fails Undecided.unruled("planned")

  given.rulings.push(ruling("planned", :nobody))
  expect statement_of(given) fails Undecided.unknown_offer("R", "later")
}

test "a ship that was offered ends the doubt, though the shipper then leaves it with none again" {
  rolls: List<Roll> = [
    Roll { id: "offer", date: march(11), to: "B" },
    Roll { id: "declined", date: march(11) },
    Roll { id: "chosen", date: march(12), to: "C" },
  ]
  expect payers(left_behind(rolls, [ruling("declined", :shipper), ruling("chosen", :shipper)]))
    == "shipper ".repeat(3) + "line ".repeat(7) + "shipper ".repeat(7).trim()
  expect statement_of(left_behind(rolls, [
    ruling("declined", :shipper),
    ruling("chosen", :line),
  ])) fails Undecided.unknown_offer("declined", "chosen")
}

test "a shipper isn't late for a ship that its container was taken off by the cutoff" {
  (rolled, payer) = each((5, "line "), (8, "line "), (9, "shipper "))
  direct: List<Roll> = [Roll { id: "R", date: march(rolled), to: "B" }]
  rebooked: List<Roll> = [
    Roll { id: "R", date: march(rolled) },
    Roll { id: "again", date: march(12), to: "B" },
  ]
  expect payers(ready_for_second_ship(each(direct, rebooked)))
    == "shipper ".repeat(3) + payer.repeat(4) + "line line line"
}

test "a shipper that's rolled early and misses the next cutoff is late" {
  var given = ready_for_second_ship([Roll { id: "R", date: march(5), to: "B" }])
  given.visits[0].ready = march(16)
  expect payers(given) == "shipper ".repeat(7) + "line line line"
}

test "a shipper can't get out of a cutoff by a roll of its own" {
  (cause, payer) = each((Cause.line, "line "), (Cause.shipper, "shipper "))
  var given = ready_for_second_ship([Roll { id: "R", date: march(5), to: "B" }])
  given.sailings[0].changes = [change("late", 4, 12)]
  given.rulings += [ruling("late", :line), ruling("R", cause)]
  expect payers(given) == "shipper ".repeat(3) + payer.repeat(7).trim()
}

// This is rule 3 from the shipper's side. It compares two bills, and doesn't ask whose day is
// whose.
test "a ready shipper pays no more if its ship slips, whatever happened before" (
  story: Story,
  days_late: Few,
  cause: ShipCause,
) {
  given = story.records()
  for at, visit in given.visits {
    ship: Name? = if visit.rolls.last() is some(roll) { roll.to } else { visit.sailing }
    sailing_at = given.sailings.find_where(sailing => sailing.id == ship) else continue
    left = visit.left else continue
    is_last_news = given.sailings[sailing_at].changes.all(each => each.announced <= left)
    if story.shipments[at].overstays or not is_last_news { continue }
    if not model.promises(given, visit).any(promise => promise.was_ready) { continue }

    on_time = shipper_total(given, at) catch _ { continue }
    day = day_of(left)
    var slipped = Records { ..given, as_of: march(80) }
    slipped.sailings[sailing_at].changes.push(change("slip", day, day + days_late))
    slipped.rulings.push(ruling("slip", cause))
    slipped.visits[at].left = march(day + days_late)
    expect shipper_total(slipped, at) <= on_time

    // If it had stayed past its ship, the slip would take over some of those days.
    if last_departure(given.sailings[sailing_at]) == left {
      expect shipper_total(slipped, at) == on_time
    }
  }
}

// Whether it ended up on a ship, and met every cutoff that came before it was taken off one.
fn missed_no_cutoff(given: Records, visit: Visit) -> Bool {
  ships: List<Name?> = [visit.sailing] + visit.rolls.map(roll => roll.to)
  for at, ship in ships {
    taken_off = visit.rolls.get(at)?.date
    sailing = given.sailings.first_where(each => each.id == ship) else continue
    for cutoff in [sailing.cutoff] + sailing.changes.map(each => each.cutoff) {
      if cutoff < (taken_off else march(999)) and not model.met_cutoff(given, visit, cutoff) {
        return false
      }
    }
  }

  ships[ships.size - 1] is not none
}

// Where a visit would be held back for two rolls, this gives them one cause, as a clerk could.
fn with_agreeing_rolls(take given: Records) -> Records {
  for visit in copy given.visits {
    while model.unknown_offer(given, visit) is some((first, later)) {
      cause = model.ruled(given, first)
      for edit each_ruling in given.rulings {
        if each_ruling.delay == later { each_ruling.cause = cause }
      }
    }
  }

  given
}

// A hold that's released on the day that it's placed misses no cutoff. With one on each day, the
// default table gives the shipper any extra day that isn't protected.
fn with_own_hold_each_day(given: Records, at: Int) -> Records {
  var held = copy given
  for date in given.visits[at].gate_in.through(given.visits[at].left else given.as_of) {
    held.visits[at].holds.push(Hold { id: "H {date}", placed: date, released: date })
    held.rulings.push(ruling("H {date}", :shipper))
  }

  held
}

test "a shipper that missed no cutoff and asked for no roll pays for no extra day" (story: Story) {
  given = Records { ..with_agreeing_rolls(story.records()), precedence: blame.default_precedence }
  for at, visit in given.visits {
    is_at_fault = story.shipments[at].overstays
      or visit.rolls.any(roll => model.ruled(given, roll.id) == :shipper)
      or not missed_no_cutoff(given, visit)
    if is_at_fault { continue }

    expect statement_of(with_own_hold_each_day(given, at), at).days
      .all(day => day.delay is none or day.outcome != :charged(:shipper))
  }
}

// It compares two bills, and doesn't ask who was ready. The hold is near one ship's cutoff, and has
// no ruling, or one that overturns an earlier one. Relief on any other day has to stay as it was.
test "a hold that isn't ruled the shipper's costs it nothing, and changes no other day" (
  story: Story,
  days_before: Few,
  days_after: Few,
  causes: (Cause, ShipCause)?,
) {
  agreed = with_agreeing_rolls(story.records())
  for at in 0..story.shipments.size {
    given = with_own_hold_each_day(agreed, at)
    unheld = statement_of(given, at).days
    for ship in given.sailings {
      cutoff = ship.cutoff.day
      (placed, released) = (march(cutoff - days_before), march(cutoff + days_after))
      var held = copy given
      held.visits[at].holds.push(Hold { id: "other", placed, released })
      if causes is some((overturned, latest)) {
        held.rulings.push(ruling("other", latest))
        held.rulings.push(Ruling { delay: "other", date: placed, cause: overturned })
      } else if unheld.any(day => placed <= day.date <= released and day.delay is not none) {
        expect statement_of(held, at) fails Undecided.unruled("other")
        continue
      }

      expect shipper_total(held, at) <= shipper_total(given, at)
      for number, day in statement_of(held, at).days {
        expect day == unheld[number] or day.delay == "other"
      }
    }
  }
}

// This is rule 4 from the side of whoever delayed a ship.
test "a sailing change only takes days after the container was put on that ship" (story: Story) {
  given = story.records()
  for at, visit in given.visits {
    statement = statement_of(given, at) catch _ { continue }
    for day in statement.days {
      ship =
        given.sailings.first_where(each => each.changes.any(c => c.id == day.delay)) else continue
      expect (visit.sailing == ship.id and visit.booked < day.date)
        or visit.rolls.any(roll => roll.to == ship.id and roll.date < day.date)
    }
  }
}

// The container is left behind, and perhaps again, until it's put on a ship and leaves with that.
data Stranding { rolled: Fortnight, again: Few?, gap: Few, chosen: Ship, gate_in: Few }

fn Stranding.records(self, first: Cause, later: Cause) -> Records {
  var given = on_schedule(), today = 3 + @rolled
  given.rulings = [ruling("first", first), ruling("later", later)]
  var rolls: List<Roll> = [Roll { id: "first", date: march(today) }]
  if @again is some(days) {
    today += days
    rolls.push(Roll { id: "again", date: march(today) })
  }

  today += @gap
  rolls.push(Roll { id: "later", date: march(today), to: @chosen.id() })
  left = march(max(today, @chosen.scheduled()))
  given.visits[0] = Visit { ..given.visits[0], gate_in: march(3 + @gate_in), left, rolls }
  given
}

// This is rule 4 from the side of whoever left a container with no ship. The test knows which ship
// was offered, and the records don't.
test "a roll with no ship is billed for no day that another party's choice of ship added" (
  stranding: Stranding,
  offered: Ship,
  first: Cause,
  chooser: Party,
) {
  later = Cause.from_name(chooser.name) else panic("each party is a cause")
  given = stranding.records(first, later)
  if first == later {
    expect statement_of(given) succeeds
    return
  }

  var told = copy given
  edit rolls = told.visits[0].rolls
  offer = Roll { ..rolls[rolls.size - 1], id: "offer", to: offered.id() }
  rolls.insert(rolls.size - 1, offer)
  truth = statement_of(told)
  match decision(given, 0) {
    :held_back(why) => expect why == :unknown_offer("first", "later")
    :billed(statement) => expect statement == truth
  }
}

// The container is taken back some days after it was put on its last ship. Its shipper's own holds
// make each day show whether it counted as ready.
fn taken_back(story: Story, at: Int, stayed: Fortnight, papers: Fortnight) -> Records {
  var given = Records { ..story.records(), as_of: march(90) }
  visit = given.visits[at]
  left = day_of(max(visit.gate_in, visit.rolls.last()?.date else visit.booked)) + stayed
  given.visits[at] = Visit {
    ..visit,
    left: march(left),
    ready: march(left + 6 - papers),
    moves: [],
  }

  with_own_hold_each_day(given, at)
}

// It compares two bills, and doesn't ask who was ready.
test "papers, holds and cutoffs that all come after a container left change nobody's bill" (
  story: Story,
  stayed: Fortnight,
  papers: Fortnight,
  gap: Few,
) {
  for at in 0..story.shipments.size {
    given = taken_back(story, at, stayed, papers)
    visit = given.visits[at]
    left = visit.left else panic("it was taken back")
    after = day_of(left) + 1 + gap

    // This forgets all that happened to the container after it left.
    var until_then = copy given
    if visit.ready is some(ready) and ready > left { until_then.visits[at].ready = none }
    for edit hold in until_then.visits[at].holds {
      if hold.released is some(released) and released > left { hold.released = none }
    }

    expect decision(given, at) == decision(until_then, at)

    // This adds a hold, and a later cutoff for each ship that wasn't due before it left.
    var later = copy given
    later.visits[at].holds.push(Hold { id: "afterward", placed: march(after) })
    later.rulings.push(ruling("afterward", :shipper))
    for edit sailing in later.sailings {
      if last_departure(sailing) >= left {
        sailing.changes.push(change("{sailing.id} afterward", 89, 99))
      }
    }

    expect decision(later, at) == decision(given, at)
  }
}

// A container is put on a ship by its booking and by each roll, which can't come after it has gone.
test "a ship that a container is given after it left changes nobody's bill" (
  story: Story,
  gap: Few,
) {
  given = story.records()
  for at, visit in given.visits {
    too_late = visit.left?.plus_days(gap + 1) else continue
    statement = statement_of(given, at) catch _ { continue }
    var fields = visit.rolls.map(roll => ("\"id\":\"{roll.id}\",\"date\":", roll.date))
    fields.push((`"booked":`, visit.booked))
    for (key, date) in fields {
      misdated = json.encode(given).replace("{key}\"{date}\"", "{key}\"{too_late}\"")
      expect misdated != json.encode(given)
      found: Statement? = statement_of(json.decode_strict<Records>(misdated), at) catch _ { none }
      expect found is none or found == statement
    }
  }
}

// The rest of this file compares the library with the slow model.

fn check_against_model(given: Records, at: Int) {
  visit = given.visits[at]
  expected = model.rows(given, visit) catch e {
    expect statement_of(given, at) fails Undecided.unexplained(e.date)
    return
  }

  if model.unknown_offer(given, visit) is some((first, later)) {
    expect statement_of(given, at) fails Undecided.unknown_offer(first, later)
    return
  }

  actual = statement_of(given, at)
  days: List<(Date, Outcome, Money, Money)> =
    actual.days.map(day => (day.date, day.outcome, Money(day.rate), Money(day.relief)))
  moves = actual.moves.map(m => (m.move.date, m.outcome, Money(m.price), Money.units(0)))
  expect days + moves == expected
}

test "each container's statement agrees with the model" (story: Story) {
  given = story.records()
  for at in 0..given.visits.size { check_against_model(given, at) }
}

// Stories seldom have several rolls in a row.
test "so does that of a container that was left with no ship" (
  stranding: Stranding,
  causes: (Cause, Cause, Cause),
) {
  var given = stranding.records(causes.0, causes.1)
  if stranding.again is not none { given.rulings.push(ruling("again", causes.2)) }
  check_against_model(given, 0)
}

// In a story, a container never leaves before its ship.
test "so does that of a container that was taken back" (
  story: Story,
  stayed: Fortnight,
  papers: Fortnight,
) {
  for at in 0..story.shipments.size {
    check_against_model(taken_back(story, at, stayed, papers), at)
  }
}
