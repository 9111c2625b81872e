// Decides which delay an extra day belongs to, when several overlap.
import json { Json }

pub type Party = shipper | line | terminal
pub Party is Json

// `nobody` is for a storm, a strike or a random inspection.
pub type Cause = shipper | line | terminal | nobody
pub Cause is Json

pub table Cause.party(self) -> Party? {
  :shipper  => :shipper
  :line     => :line
  :terminal => :terminal
  :nobody   => none
}

// The precedence table. Where delays overlap, the cause that comes first takes the day.
pub type Precedence = List<Cause>
  where it.size == 4 and Cause.all.all(cause => it.has(cause)),
    "must list shipper, line, terminal and nobody, once each"

pub const default_precedence: Precedence = [:shipper, :terminal, :line, :nobody]

// The days from `first` through `last`, on which something kept the container in the yard.
pub data Delay {
  id: Text,
  first: Int,
  last: Int,
  cause: Cause,
  // This is a ship's delay, and the container was ready on time.
  protects_shipper: Bool = false,
} where not (protects_shipper and cause == :shipper)

pub fn Delay.covers(self, day: Int) -> Bool { @first <= day <= @last }

pub fn is_protected(delays: [Delay], day: Int) -> Bool {
  delays.any(delay => delay.covers(day) and delay.protects_shipper)
}

fn rank(precedence: Precedence, cause: Cause) -> Size {
  claim precedence.get(result) == cause

  precedence.find(cause) else panic("a precedence table lists every cause")
}

// Returns none if no delay covers the day. On a protected day the shipper's own delays are passed
// over, whatever the table says, since the container would have been waiting anyway.
pub fn deciding_delay(delays: [Delay], day: Int, precedence: Precedence) -> Delay? {
  claim (result is none) == not delays.any(delay => delay.covers(day))
  claim if result is some(chosen) { delays.has(chosen) and chosen.covers(day) }
  claim if result is some(chosen) and is_protected(delays, day) { chosen.cause != :shipper }
  claim if result is some(chosen) {
    every other in delays {
      if other.covers(day) and rank(precedence, other.cause) < rank(precedence, chosen.cause) {
        other.cause == :shipper and is_protected(delays, day)
      }
    }
  }

  spares_shipper = is_protected(delays, day)
  delays
    .filter(delay => delay.covers(day) and not (spares_shipper and delay.cause == :shipper))
    .min_by(delay => rank(precedence, delay.cause))
}
