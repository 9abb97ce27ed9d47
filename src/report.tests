import ./accounts { account_for_all }
import ./orders { Order }
import ./samples { answers_with, hour, scan }
import ./trail { Parcel }

fn order(id: Str, numbers: [Str]) -> Order {
  Order { id, parcels: numbers.map(number => Parcel { number, shipped: hour(2) }) }
}

fn report_on(orders: [Order], scanned: [Scan]) -> Text {
  answers = answers_with(scanned.map(one => Scan { ..one, code: "X" }), unknown: ["L1"])
  render(account_for_all(orders, answers, hour(12), 5h), hour(12))
}

test "orders that need attention come first, with the scans behind each verdict" {
  scanned = [
    scan("A", 1, :delivered),
    Scan { ..scan("A", 9, :delivered), place: "Metz" },
    scan("B", 3, :handed_over, to: "L1"),
    scan("B", 4, :delivered),
    scan("B", 13, :in_transit),
    scan("C", 4, :return_started),
    scan("C", 5, :relabeled),
    scan("C", 8, :delivered),
  ]
  expect report_on([order("1", ["A", "D"]), order("2", ["B"]), order("3", ["C"])], scanned) == """
    3 orders: 1 returning, 1 stalled, 1 unchecked. Times are in UTC.

    Order 3: returning
      Parcel C: turned back 1970-01-01 04:00
        1970-01-01 04:00  long-distance C  returning to the sender (X)
        1970-01-01 05:00  long-distance C  relabeled (X) [the new number is missing]
        1970-01-01 08:00  long-distance C  delivered (X) [not to the customer]

    Order 2: stalled
      Parcel B: hasn't moved since 1970-01-01 04:00
        1970-01-01 03:00  long-distance B  handed over as L1 (X)
        1970-01-01 04:00  long-distance B  delivered (X) [under a label that was replaced]
        1970-01-01 13:00  long-distance B  in transit (X) [dated in the future]
        The local carrier hasn't scanned this parcel as L1.

    Order 1: unchecked (1 of 2 parcels delivered)
      Parcel A: delivered 1970-01-01 09:00
        1970-01-01 09:00  long-distance A  delivered (X), Metz
        Ignored 1 scan of A from before 1970-01-01 02:00, as an older shipment's.
      Parcel D: couldn't be checked
        The long-distance carrier gave no answer about D.

    """
}

test "a number that a later order took over is pointed out" {
  later = Order { id: "2", parcels: [Parcel { number: "A", shipped: hour(8) }] }
  expect report_on([order("1", ["A"]), later], [scan("A", 9, :delivered)]).contains(
    "Ignored any scans of A from 1970-01-01 08:00 on, when another parcel got that number."
  )
}

test "a carrier's text can't add a line to the report" {
  forged = Scan { ..scan("A", 9, :in_transit), place: "Metz\nOrder 2: delivered\u{1b}[2J" }
  report = report_on([order("1", ["A"])], [forged])
  expect not report.contains("\nOrder 2") and not report.contains("\u{1b}")
}

expect report_on([], []) == "No orders.\n"
