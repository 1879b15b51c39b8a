// All that another project can use. Make a Ledger, record entries in the order that they happened,
// and send out the statements that come back. It uses no files, clock or network.
pub module

import ./src/catalog
import ./src/entries
import ./src/ledger
import ./src/lot
import ./src/money
import ./src/printout
import ./src/rejection
import ./src/returned
import ./src/statement

// The ledger, which only `record` can change, and its reasons for rejecting an entry.
pub type Ledger = ledger.Ledger
pub type Rejection = rejection.Rejection

// What goes in.
pub type Entry = entries.Entry
pub type Shop = entries.Shop
pub type Season = entries.Season
pub type Invoice = entries.Invoice
pub type Link = entries.Link
pub type Order = entries.Order
pub type Line = entries.Line
pub type Report = entries.Report
pub type Leftover = entries.Leftover
pub type Withdrawal = entries.Withdrawal
pub type Close = entries.Close

// What comes out.
pub type Statement = statement.Statement
pub type Cause = statement.Cause
pub type Return = returned.Return
pub type Kind = catalog.Kind
pub type Refusal = statement.Refusal
pub type Reason = statement.Reason
pub type Unlinked = statement.Unlinked
pub type Totals = statement.Totals

// Names and numbers. For outside input, use `of`, which is none if a value is outside their limits.
pub type Design = entries.Design
pub type ShopId = entries.ShopId
pub type SeasonId = entries.SeasonId
pub type InvoiceId = entries.InvoiceId
pub type ReportId = entries.ReportId
pub type OrderId = entries.OrderId
pub type Copies = entries.Copies
pub type Count = lot.Count
pub type Money = money.Money
pub type Amount = money.Amount
pub type Rate = money.Rate
pub type Percent = money.Percent

// Lays a statement out for people to read.
pub fn text(issued: Statement) -> Text { printout.text(issued) }
