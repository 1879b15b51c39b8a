// The reasons why a whole entry can be rejected.
import ./entries { Design, InvoiceId, OrderId, ReportId, SeasonId, ShopId }

pub type Rejection =
  | unknown_shop(ShopId)
  | unknown_season(SeasonId)
  | unknown_order(OrderId)
  | unknown_invoice(InvoiceId)
  | repeated_season(SeasonId)
  | repeated_invoice(InvoiceId)
  | repeated_report(ReportId)
  | closed_season(SeasonId)
  | order_in_other_season(OrderId)
  | already_retired(Design)
  | conflicting_terms(Design)
  | already_withdrawn(Design)
  | too_large

pub Rejection is Shown {
  fn text(self) -> Text {
    match self {
      :unknown_shop(shop) => "shop {shop} has no account"
      :unknown_season(season) => "season {season} hasn't been announced"
      :unknown_order(order) => "the shop has no order {order}"
      :unknown_invoice(invoice) => "the shop has no invoice {invoice}"
      :repeated_season(season) => "season {season} has already been announced"
      :repeated_invoice(invoice) => "the shop already has an invoice {invoice}"
      :repeated_report(report) => "the shop has already sent report {report}"
      :closed_season(season) => "season {season} is closed"
      :order_in_other_season(order) => "order {order} belongs to another season"
      :already_retired(design) => "design {design} was retired in an earlier season"
      :conflicting_terms(design) => "design {design} is in more than one of the season's lists"
      :already_withdrawn(design) => "design {design} was withdrawn for a printing error"
      :too_large => "the amounts or the numbers of copies are too large to add up"
    }
  }
}
