// Rebills storage and handling for containers that missed their ship. This is what other projects
// import. It uses no files and no clock.

pub module

import ./src/accounts as accounting
import ./src/blame
import ./src/documents
import ./src/entries
import ./src/handling
import ./src/ledger
import ./src/money
import ./src/payments
import ./src/reasons
import ./src/rebilling
import ./src/records
import ./src/statement
import ./src/storage
import ./src/tariff
import ./src/yard

// Adds the credit notes and invoices that the records call for to the ledger, and returns them too,
// along with the visits that it held back. A visit that isn't in the records is left alone.
pub fn rebill(edit books: Ledger, checked: Yard) -> Run { rebilling.rebill(edit books, checked) }

// Does just one visit's part of that. It also holds the visit back if it might charge again for
// something that stands under another visit. It fails if the records have no visit with this id.
pub fn rebill_visit(edit books: Ledger, checked: Yard, id: Str) -> Run fails rebilling.NoVisit {
  rebilling.rebill_visit(edit books, checked, id)
}

pub type Run = rebilling.Run
pub type NoVisit = rebilling.NoVisit
pub type HeldBack = rebilling.HeldBack
pub type Reason = reasons.Reason

// What each company owes on the records' `as_of`, or just one company. It fails with a Mismatch if
// the payments don't fit the ledger, and with NoAccount if that company has nothing to show.
pub fn accounts(
  books: Ledger,
  checked: Yard,
  paid: Payments,
  company: Text? = none,
) -> List<Account> fails accounting.NoAccount | payments.Mismatch {
  accounting.accounts(books, checked, paid, company)
}

pub type Account = accounting.Account
pub type Row = accounting.Row
pub type Debt = accounting.Debt
pub type Status = accounting.Status
pub type NoAccount = accounting.NoAccount
pub type Entry = entries.Entry
pub type EntryKind = entries.EntryKind
pub type Total = money.Total

// What has been paid, and paid back. `Payments.from_json` reads it, or fails with Unreadable.
pub type Payments = payments.Payments
pub type Payment = payments.Payment
pub type Refund = payments.Refund
pub type Terms = payments.Terms
pub type Amount = payments.Amount
pub type Unreadable = payments.Unreadable
pub type Mismatch = payments.Mismatch
pub type Problem = payments.Problem

// What the terminal supplies. `Yard(records)` checks it, or fails with a Mistake.
pub type Yard = yard.Yard
pub type Mistake = yard.Mistake
pub type Records = records.Records
pub type Sailing = records.Sailing
pub type SailingChange = records.SailingChange
pub type Visit = records.Visit
pub type Roll = records.Roll
pub type Hold = records.Hold
pub type Move = records.Move
pub type Ruling = records.Ruling
pub type Name = records.Name
pub type Tariff = tariff.Tariff
pub type Scale = tariff.Scale
pub type Tier = tariff.Tier
pub type MoveKind = tariff.MoveKind
pub type MovePrices = tariff.MovePrices
pub type Party = blame.Party
pub type Cause = blame.Cause
pub type Precedence = blame.Precedence
pub type Money = money.Money
pub type Price = money.Price

// Who pays for each day and move. `Statement(checked, visit)` takes one of the yard's own visits.
pub type Statement = statement.Statement
pub type Undecided = statement.Undecided
pub type Day = storage.Day
pub type Outcome = storage.Outcome
pub type PricedMove = handling.PricedMove

// What has been issued. `Ledger(documents)` checks it, or fails with a Flaw.
pub type Ledger = ledger.Ledger
pub type Flaw = ledger.Flaw
pub type Billed = ledger.Billed
pub type Charge = ledger.Charge
pub type Document = documents.Document
pub type Kind = documents.Kind
pub type Payer = documents.Payer
pub type Lines = documents.Lines
pub type Line = documents.Line
pub type Item = documents.Item
