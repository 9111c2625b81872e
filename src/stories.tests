// Small generated stories of a few containers, and the records that they make. They share three
// ships, and everything happens within a few weeks, so that delays often touch and overlap.
import ./blame { Cause, Precedence }
import ./money { Money, Price }
import ./records { Hold, Move, Name, Records, Roll, Visit }
import ./samples { change, march, on_schedule, ruling }
import ./tariff { MoveKind, MovePrices, Tariff, Tier }

pub type Few = Int where 0 <= it <= 6
pub type Fortnight = Int where 0 <= it <= 13
pub type Ship = a | b | c
pub type ContainerType = dry | reefer

// A shipper can't be ruled to have changed a sailing.
pub type ShipCause = Cause where it != :shipper

pub type Event =
  | reschedule(Ship, days_late: Few, is_early: Bool, ShipCause)
  | roll(to: Ship?, Cause)
  | hold(days: Few?, Cause)
  | move(MoveKind, is_for_last_delay: Bool)

// Each event comes up to six days after the one before.
pub type Events = List<(Few, Event)> where it.size <= 7

// A sailing change among its events is shared by all the containers that are on that ship.
pub data Shipment {
  container_type: ContainerType,
  ship: Ship,
  booked: Fortnight,
  gate_in: Few,
  papers: Few?,
  overstays: Bool,
  events: Events,
}

pub type Shipments = List<Shipment> where 1 <= it.size <= 3

// Each says how much later the next tier starts, and how much more it costs.
pub type Rises = List<(Few, Few)> where it.size <= 3

pub data Terms { free_days: Few, first_rate: Few, rises: Rises }

// The dry tariff is revised while the containers are coming in.
pub data Story {
  shipments: Shipments,
  dry: Terms,
  revised_dry: Terms,
  reefer: Terms,
  order: [u8; 4],
}

pub fn Ship.id(self) -> Text { @name.upper_ascii() }

pub fn Ship.scheduled(self) -> Int { 10 + 7 * Int(self) }

pub fn Story.precedence(self) -> Precedence { Cause.all.sorted_by(cause => @order[Int(cause)]) }

fn Terms.tariff(self, container_type: ContainerType, from: Int, surcharge: Int) -> Tariff {
  var from_day = 1, rate: Int = @first_rate
  var scale: List<Tier> = [Tier { from_day, rate: dollars(rate) }]
  for (days, rise) in @rises {
    from_day += days + 1
    rate += rise
    scale.push(Tier { from_day, rate: dollars(rate) })
  }

  moves = MovePrices {
    receive: dollars(50 + surcharge),
    load: dollars(120 + surcharge),
    shift: dollars(35 + surcharge),
    inspect: dollars(90 + surcharge),
  }

  Tariff {
    container_type: container_type.name,
    from: march(from),
    free_days: @free_days,
    scale,
    moves,
  }
}

fn dollars(count: Int) -> Price { Money.units(count * 100) }

// Adds the visit, which hasn't left yet, along with its rulings and sailing changes.
fn Shipment.add_to(self, edit made: Records, edit departures: List<Int>) {
  number = made.visits.size + 1
  var rolls = List<Roll>(), holds = List<Hold>(), moves = List<Move>()
  var today = 1 + @booked, last_delay: Name? = none
  for at, (gap, event) in @events {
    today += gap
    id = "E{number}.{at}"
    match event {
      :reschedule(changed, days, is_early, cause) => {
        departures[Int(changed)] += if is_early { -days } else { days }
        made.sailings[Int(changed)].changes.push(change(id, today, departures[Int(changed)]))
        made.rulings.push(ruling(id, cause))
      }
      :roll(to, cause) => {
        rolls.push(Roll { id, date: march(today), to: to?.id() })
        made.rulings.push(ruling(id, cause))
        last_delay = id
      }
      :hold(days, cause) => {
        released = days.map(count => march(today + count))
        holds.push(Hold { id, placed: march(today), released })
        made.rulings.push(ruling(id, cause))
        last_delay = id
      }
      :move(kind, is_for_delay) => {
        delay = if is_for_delay { last_delay } else { none }
        if today >= 4 + @gate_in { moves.push(Move { id, date: march(today), kind, delay }) }
      }
    }
  }

  made.visits.push(Visit {
    id: "V{number}",
    container: "C{number}",
    container_type: @container_type.name,
    shipper: "Shipper {number}",
    line: "Line {number}",
    sailing: @ship.id(),
    booked: march(1 + @booked),
    gate_in: march(4 + @gate_in),
    ready: @papers.map(days => march(4 + days)),
    rolls,
    holds,
    moves,
  })
}

// The container leaves with its last ship, or a day later if it overstays, but not before it has
// come in and been put on that ship. It's still in the yard if that's after `as_of`.
fn with_departure(visit: Visit, given: Records, overstays: Bool) -> Visit {
  ship: Name? = if visit.rolls.last() is some(roll) { roll.to } else { visit.sailing }
  departs = if given.sailings.first_where(sailing => sailing.id == ship) is some(sailing) {
    sailing.changes.sorted_by(each => each.announced).last()?.departs else sailing.departs
  } else {
    if overstays { given.as_of } else { march(30) }
  }

  earliest = max(visit.gate_in, visit.rolls.last()?.date else visit.booked)
  left = max(earliest, departs.plus_days(Int(overstays)) else panic("it's a nearby day"))
  if left > given.as_of { return visit }
  Visit { ..visit, left, moves: visit.moves.filter(move => move.date <= left) }
}

pub fn Story.records(self) -> Records {
  tariffs: List<Tariff> = [
    @revised_dry.tariff(:dry, 7, 1),
    @dry.tariff(:dry, 1, 0),
    @reefer.tariff(:reefer, 2, 2),
  ]
  var made = Records {
    ..on_schedule(),
    as_of: march(70),
    precedence: @precedence(),
    tariffs,
    visits: [],
  }

  var departures = Ship.all.map(each => each.scheduled())
  for shipment in @shipments { shipment.add_to(edit made, edit departures) }
  for at, shipment in @shipments {
    made.visits[at] = with_departure(made.visits[at], made, shipment.overstays)
  }

  made
}
