// Small generated stories of one container, and the records that they make. Everything happens
// within a few weeks, so that delays often touch and overlap.
import ./blame { Cause, Precedence }
import ./records { Hold, Move, Name, Records, Roll, Visit }
import ./samples { change, march, on_schedule, ruling }
import ./tariff { MoveKind }

pub type Few = Int where 0 <= it <= 6
pub type Ship = a | b | c

// A shipper can't be ruled to have changed a sailing.
pub type ShipCause = Cause where it != :shipper

pub type Event =
  | reschedule(Ship, days_late: Few, is_early: Bool, ShipCause)
  | roll(to: Ship?, Cause)
  | hold(days: Few?, Cause)
  | move(MoveKind, is_for_last_delay: Bool)

// Each event comes up to six days after the one before.
pub type Events = List<(Few, Event)> where it.size <= 7

pub data Story {
  gate_in: Few,
  papers: Few?,
  overstays: Bool,
  free_days: Few,
  order: [u8; 4],
  events: Events,
}

pub fn Ship.id(self) -> Text { @name.upper_ascii() }

pub fn Ship.scheduled(self) -> Int { 10 + 7 * Int(self) }

pub fn Story.precedence(self) -> Precedence { Cause.all.sorted_by(cause => @order[Int(cause)]) }

// The container leaves with its last ship, or a day later if it overstays.
pub fn Story.records(self) -> Records {
  var made = on_schedule(), rolls = List<Roll>(), holds = List<Hold>(), moves = List<Move>()
  var today = 1, ship: Ship? = :a, departures = Ship.all.map(each => each.scheduled())
  var last_delay: Name? = none
  for at, (gap, event) in @events {
    today += gap
    id = "E{at}"
    match event {
      :reschedule(changed, days, is_early, cause) => {
        departures[Int(changed)] += if is_early { -days } else { days }
        made.sailings[Int(changed)].changes.push(change(id, today, departures[Int(changed)]))
        made.rulings.push(ruling(id, cause))
      }
      :roll(to, cause) => {
        rolls.push(Roll { id, date: march(today), to: to?.id() })
        made.rulings.push(ruling(id, cause))
        ship = to
        last_delay = id
      }
      :hold(days, cause) => {
        released = days.map(count => march(today + count))
        holds.push(Hold { id, placed: march(today), released })
        made.rulings.push(ruling(id, cause))
        last_delay = id
      }
      :move(kind, is_for_delay) => {
        delay = if is_for_delay { last_delay } else { none }
        moves.push(Move { id, date: march(today), kind, delay })
      }
    }
  }

  gate_in = march(4 + @gate_in)
  departs = if ship is some(last) { departures[Int(last)] } else { 30 }
  left = max(gate_in, march(if @overstays { departs + 1 } else { departs }))
  moves.retain(move => gate_in <= move.date <= left)
  ready = @papers.map(days => march(4 + days))
  made.visits[0] = Visit { ..made.visits[0], gate_in, ready, left, rolls, holds, moves }
  made.tariffs[0].free_days = @free_days
  Records { ..made, as_of: march(70), precedence: @precedence() }
}
