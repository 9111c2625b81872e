// What the terminal charges for a type of container: free days, a rising scale, and each move.
import json { Json }
import time { Date }
import ./money { Price }

// `from_day` counts from the end of the free days, so 1 is the first day that costs anything.
pub data Tier { from_day: Int, rate: Price }

pub type Scale = List<Tier>
  where it.size > 0 and it[0].from_day == 1, "must begin with from_day 1",
    is_rising(it), "each tier must start later than the one before, and cost no less"

fn is_rising(tiers: [Tier]) -> Bool {
  every later in 0..tiers.size {
    every earlier in 0..later {
      tiers[earlier].from_day < tiers[later].from_day and tiers[earlier].rate <= tiers[later].rate
    }
  }
}

// Every container is received and loaded once. The other kinds aren't routine.
pub table MoveKind | is_routine: Bool {
  receive          | true
  load             | true
  shift            | false
  inspect          | false
}

pub MoveKind is Json

pub data MovePrices { receive: Price, load: Price, shift: Price, inspect: Price }

pub data Tariff {
  container_type: Text,
  from: Date,
  free_days: Size,
  scale: Scale,
  moves: MovePrices,
}

pub Tariff is Json

pub table Tariff.move_price(self, kind: MoveKind) -> Price {
  _ | :receive => @moves.receive
  _ | :load    => @moves.load
  _ | :shift   => @moves.shift
  _ | :inspect => @moves.inspect
}

// The rate for a day of the stay, where the day of gate-in is 1. Who pays has no part in it.
pub fn Tariff.daily_rate(self, day: Size) -> Price {
  claim if day <= @free_days { result == 0 }
  claim every at, tier in @scale {
    is_last = at == @scale.size - 1
    if tier.from_day <= day - @free_days
        and (is_last or day - @free_days < @scale[at + 1].from_day) {
      result == tier.rate
    }
  }

  if day <= @free_days { return 0 }
  tier = @scale.last_where(tier => tier.from_day <= day - @free_days)
    else panic("a scale begins at day 1")
  tier.rate
}

pub proof fn rates_never_fall(tariff: Tariff, earlier: Size, later: Size) {
  require earlier <= later

  claim tariff.daily_rate(earlier) <= tariff.daily_rate(later)
}
