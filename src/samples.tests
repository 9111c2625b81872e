// Records for the tests to start from. A date is a day of March 2024, which is in the past on the
// simulated machine, so the command can rebill them.
import time { Date }
import ./blame { Cause }
import ./documents { Document, Line, Payer }
import ./money { Price }
import ./payments { Amount, Payment, Refund }
import ./records { Name, Records, Ruling, Sailing, SailingChange, Visit }
import ./tariff { MovePrices, Tariff, Tier }

// Days past the 31st run on into the next months.
pub fn march(day: Int) -> Date {
  Date { year: 2024, month: 3, day: 1 }.plus_days(day - 1) else panic("tests use nearby days")
}

pub fn ruling(delay: Name, cause: Cause) -> Ruling { Ruling { delay, date: march(30), cause } }

// The new cutoff is two days before the new departure.
pub fn change(id: Name, announced: Int, departs: Int) -> SailingChange {
  SailingChange {
    id,
    announced: march(announced),
    cutoff: march(departs - 2),
    departs: march(departs),
  }
}

// One container comes in on the 3rd and leaves on the 10th, on the first of three weekly sailings.
// Its tariff has five free days, five at 10, five at 20, and the rest at 40.
pub fn on_schedule() -> Records {
  tariff = Tariff {
    container_type: "40ft",
    from: march(1),
    free_days: 5,
    scale: [
      Tier { from_day: 1, rate: 10 },
      Tier { from_day: 6, rate: 20 },
      Tier { from_day: 11, rate: 40 },
    ],
    moves: MovePrices { receive: 50, load: 120, shift: 35, inspect: 90 },
  }

  visit = Visit {
    id: "V1",
    container: "MSKU1234565",
    container_type: "40ft",
    shipper: "Acme Tea",
    line: "Blue Line",
    sailing: "A",
    booked: march(1),
    gate_in: march(3),
    ready: march(4),
    left: march(10),
  }

  Records {
    terminal: "North Quay",
    as_of: march(31),
    tariffs: [tariff],
    sailings: [
      Sailing { id: "A", cutoff: march(8), departs: march(10) },
      Sailing { id: "B", cutoff: march(15), departs: march(17) },
      Sailing { id: "C", cutoff: march(22), departs: march(24) },
    ],
    visits: [visit],
  }
}

pub const acme = Payer { party: :shipper, name: "Acme Tea" }
pub const blue_line = Payer { party: :line, name: "Blue Line" }

table container_of(visit: Str) -> Text {
  "V1" => "MSKU1234565"
  "V2" => "TCLU7654320"
  "V3" => "CAIU2223334"
  "V4" => "GESU5556667"
  else => "C-{visit}"
}

// It names the visit's own container. To mix them up, change the visit or the container afterward.
pub fn invoice(
  number: Name,
  take lines: List<Line>,
  day: Int = 20,
  visit: Name = "V1",
  payer: Payer = acme,
) -> Document {
  container = container_of(visit)
  Document { kind: :invoice, number, date: march(day), visit, container, payer, lines }
}

pub fn lump_sum(price: Price) -> Line { Line { item: :lump_sum("Storage"), price } }

pub fn storage_day(day: Int, price: Price = 10) -> Line {
  Line { item: :storage(march(day)), price }
}

// It cancels the whole invoice.
pub fn credit_note(number: Name, day: Int, credited: Document) -> Document {
  Document { ..credited, kind: :credit_note, number, credits: credited.number, date: march(day) }
}

pub fn payment(id: Name, day: Int, amount: Amount, named: Name? = none) -> Payment {
  Payment { id, date: march(day), amount, payer: acme, invoice: named }
}

pub fn refund(id: Name, day: Int, amount: Amount) -> Refund {
  Refund { id, date: march(day), amount, payer: acme }
}
