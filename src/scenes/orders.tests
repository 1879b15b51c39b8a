// What the command counts an order for, with the invoices that are against it.
import server/scenarios
import ./command { expect_rejected }
import ./journal { coats_retired, invoice, line }

with scenarios

test "an invoice's repeated id is named before its unknown order" {
  entries = coats_retired + [invoice("I-1", [line(1, "dress", 6.00)], against: "P-9")]
  expect_rejected(entries, "line 4: the shop already has an invoice I-1")
}
