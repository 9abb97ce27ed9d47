// Writes the accounts for the support desk to read.
import printf
import time
import ./accounts { Account, ParcelAccount }
import ./scans { Scan }
import ./trail { Leg }
import ./verdict { Progress, Status, is_superseded }

fn minute(at: Moment) -> Text {
  clock = time.time_of_day(at)
  "{time.date(at)} {clock.hour.zero_pad(2)}:{clock.minute.zero_pad(2)}"
}

fn summary(accounts: [Account]) -> Text {
  if accounts.is_empty() { return "No orders." }
  counts = Status.all.filter_map(status => {
    count = accounts.count(account => account.status == status)
    if count > 0 { "{count} {status.title}" } else { none }
  })

  "{accounts.size.with_noun("order", "orders")}: {counts.join(", ")}. Times are in UTC."
}

fn order_line(account: Account) -> Text {
  heading = "Order {account.id}: {account.status.title}"
  if account.parcels.size == 1 { return heading }
  delivered = account.parcels.count(parcel => parcel.progress is :delivered(_))
  "{heading} ({delivered} of {account.parcels.size} parcels delivered)"
}

fn describe(progress: Progress) -> Text {
  match progress {
    :returning(since) => "turned back {minute(since)}"
    :stalled(since) => "hasn't moved since {minute(since)}"
    :unchecked => "couldn't be checked"
    :moving(as_of) => "last moved {minute(as_of)}"
    :delivered(at) => "delivered {minute(at)}"
  }
}

// Says why a scan doesn't mean what it seems to.
fn caveat(scan: Scan, parcel: ParcelAccount, now: Moment) -> Str? {
  if scan.at > now { return "dated in the future" }
  if scan.event is :handed_over | :relabeled and scan.next_label() is none {
    return "the new number is missing"
  }

  if scan.event is not :delivered { return none }
  if parcel.progress is :returning(since) and since <= scan.at { return "not to the customer" }
  if is_superseded(scan, parcel.trail.scans) { "under a label that was replaced" } else { none }
}

fn scan_line(scan: Scan, parcel: ParcelAccount, now: Moment) -> Text {
  var line = "{minute(scan.at)}  {scan.label.carrier.title} {scan.label.number}  {scan.event.title}"
  if scan.next_label() is some(next) { line += " as {next.number}" }
  line += " ({scan.code})"
  if not scan.place.is_empty() { line += ", {scan.place}" }
  if caveat(scan, parcel, now) is some(reason) { line += " [{reason}]" }
  line
}

fn leg_notes(leg: Leg) -> List<Text> {
  carrier = "{leg.label.carrier.title} carrier"
  number = leg.label.number
  if not leg.is_answered { return ["The {carrier} gave no answer about {number}."] }

  var notes = List<Text>()
  if leg.older_count > 0 {
    ignored = leg.older_count.with_noun("scan", "scans")
    notes.push(
      "Ignored {ignored} of {number} from before {minute(leg.since)}, as an older shipment's."
    )
  }

  if leg.until is some(until) {
    notes.push(
      "Ignored any scans of {number} from {minute(until)} on, when another parcel got that number."
    )
  }

  if leg.scans.is_empty() {
    notes.push("The {carrier} hasn't scanned this parcel as {number}.")
  }

  notes
}

// The orders that need attention come first, and those with the same status keep their order.
pub fn render(accounts: [Account], now: Moment) -> Text {
  var lines: List<Text> = [summary(accounts)]
  for status in Status.all {
    for account in accounts {
      if account.status != status { continue }
      lines += ["", order_line(account)]
      for parcel in account.parcels {
        lines.push("  Parcel {parcel.trail.parcel.number}: {describe(parcel.progress)}")
        for scan in parcel.trail.scans { lines.push("    {scan_line(scan, parcel, now)}") }
        for note in parcel.trail.legs.flat_map(leg_notes) { lines.push("    {note}") }
      }
    }
  }

  // A place or a code comes from a carrier, and mustn't be able to pass for a line of the report.
  lines.map(line => printf.replace_control_chars(line) + "\n").join("")
}
