// What the terminal supplies. Each record checks itself here, and yard.stet checks them together.
import json { Json }
import time { Date }
import unicode
import ./blame { Cause, Precedence }
import ./tariff { MoveKind, Tariff }

// Names and ids are printed on invoices and in messages.
pub type Name = Text
  where not it.is_blank(), "can't be blank",
    not it.chars.any(char => char.is_unsafe_to_print()), "can't have control characters"

// Systems write one container's number in different ways, such as MSKU1234565 and MSKU 123456-5.
// Each of them has the same key.
pub fn container_key(number: Str) -> Text {
  var key = ""
  for char in number.chars {
    if unicode.is_letter(char) or unicode.is_digit(char) { key.push_char(unicode.upper_char(char)) }
  }

  key
}

pub fn is_same_container(one: Str, other: Str) -> Bool {
  claim result == (container_key(one) == container_key(other))

  one == other or container_key(one) == container_key(other)
}

// All that the terminal knows at the end of the day `as_of`.
pub data Records {
  terminal: Name,
  as_of: Date,
  precedence: Precedence = blame.default_precedence,
  tariffs: List<Tariff>,
  sailings: List<Sailing>,
  visits: List<Visit>,
  rulings: List<Ruling> = [],
}

pub Records is Json

// `cutoff` is the last day on which a container can become ready for the ship.
pub data Sailing { id: Name, cutoff: Date, departs: Date, changes: List<SailingChange> = [] }
  where cutoff <= departs, "the cutoff is after the departure"

pub data SailingChange { id: Name, announced: Date, cutoff: Date, departs: Date }
  where cutoff <= departs, "the cutoff is after the departure"

// One stay of a container. It has its own id because the same container may come back next month.
pub data Visit {
  id: Name,
  container: Name,
  container_type: Name,
  shipper: Name,
  line: Name,
  sailing: Name,
  booked: Date,
  gate_in: Date,
  ready: Date? = none,  // When its papers were complete, or none if they still aren't.
  left: Date? = none,
  rolls: List<Roll> = [],
  holds: List<Hold> = [],
  moves: List<Move> = [],
}
  where gate_in <= (left else gate_in), "it left before its gate-in",
    booked <= (left else booked), "it was booked after it left",
    rolls.all(roll => booked <= roll.date), "it was rolled before it was booked",
    rolls.all(roll => roll.date <= (left else roll.date)), "it was rolled after it left",
    moves.all(move => gate_in <= move.date <= (left else move.date)), "a move is outside its stay"

// `to` is none if the container was left behind with no new sailing yet.
pub data Roll { id: Name, date: Date, to: Name? = none }

pub data Hold { id: Name, placed: Date, released: Date? = none }
  where placed <= (released else placed), "it was released before it was placed"

// `delay` is the delay that the move was made for, if the terminal recorded one.
pub data Move { id: Name, date: Date, kind: MoveKind, delay: Name? = none }

// `delay` is the id of a sailing change, a roll or a hold.
pub data Ruling { delay: Name, date: Date, cause: Cause }
