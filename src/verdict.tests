import ./samples { answers_with, hour, scan }
import ./scans { Event }
import ./trail { Parcel, follow }

// Parcel A shipped at hour 10, it's now hour 100, and a parcel may lie still for 24 hours.
fn progress_of(scanned: [Scan], unknown: [Str] = []) -> Progress {
  parcel = Parcel { number: "A", shipped: hour(10) }
  judge_parcel(follow(parcel, answers_with(scanned, unknown)), hour(100), 24h)
}

test "a parcel stalls once it has lain still for longer than is allowed" {
  expect progress_of([scan("A", 76, :in_transit)]) == :moving(hour(76))
  expect progress_of([scan("A", 75, :in_transit)]) == :stalled(hour(75))
}

test "a parcel that was never scanned has lain still since it shipped" {
  expect progress_of([], unknown: ["A"]) == :stalled(hour(10))
}

test "a scan that shows no movement doesn't hide a stall" {
  idle = each(Event.announced, Event.held, Event.attempt_failed, Event.unknown)
  expect progress_of([scan("A", 20, :in_transit), scan("A", 99, idle)]) == :stalled(hour(20))
}

test "a scan from the future neither hides a stall nor delivers, but a return counts" {
  future = scan("A", 101, each(Event.in_transit, Event.delivered))
  expect progress_of([scan("A", 20, :in_transit), future]) == :stalled(hour(20))
  expect progress_of([scan("A", 20, :delivered), scan("A", 101, :return_started)])
    == :returning(hour(101))
}

test "a parcel at a pickup point hasn't reached the customer" {
  expect progress_of([scan("A", 90, :at_pickup_point)]) == :moving(hour(90))
}

test "a return beats a delivery that's before it, after it or at the same time" {
  back = scan("A", 30, each(Event.return_started, Event.back_at_sender))
  expect progress_of([scan("A", each(29, 30, 31), :delivered), back]) == :returning(hour(30))
}

test "a delivery under a return's new label is to the sender" {
  scanned = [
    scan("A", 20, :return_started),
    scan("A", 21, :relabeled, to: "B"),
    scan("B", 30, :delivered),
  ]
  expect progress_of(scanned) == :returning(hour(20))
}

test "a return counts even if the handover was scanned after it began" {
  scanned = [
    scan("L1", 19, :return_started),
    scan("A", 20, :handed_over, to: "L1"),
    scan("L1", 40, :delivered),
  ]
  expect progress_of(scanned) == :returning(hour(19))
}

test "a return that ended before the handover is an older shipment's" {
  older = [
    scan("L1", 15, :return_started),
    scan("L1", 19, each(Event.delivered, Event.back_at_sender)),
  ]
  expect progress_of(older + [scan("A", 20, :handed_over, to: "L1"), scan("L1", 40, :delivered)])
    == :delivered(hour(40))
}

test "an older shipment's delivery or return doesn't count" {
  older = scan("A", 9, each(Event.delivered, Event.back_at_sender))
  expect progress_of([older, scan("A", 90, :in_transit)]) == :moving(hour(90))
}

test "a delivery to the local carrier's depot isn't one to the customer" {
  scanned = [scan("A", each(89, 90, 91), :delivered), scan("A", 90, :handed_over, to: "L1")]
  expect progress_of(scanned, unknown: ["L1"]) is :moving(_)
  expect progress_of(scanned + [scan("L1", 95, :delivered)]) == :delivered(hour(95))
}

test "a handover that names no number can't be followed to a delivery" {
  expect progress_of([scan("A", 20, :handed_over), scan("A", 20, :delivered)]) == :stalled(hour(20))
}

test "a parcel can be delivered under a label that it got again" {
  expect progress_of([scan("A", 20, :relabeled, to: "A"), scan("A", 30, :delivered)])
    == :delivered(hour(30))

  there_and_back = [scan("A", 20, :relabeled, to: "B"), scan("B", 22, :relabeled, to: "A")]
  expect progress_of(there_and_back + [scan("A", 30, :delivered)]) == :delivered(hour(30))
  expect progress_of(there_and_back + [scan("A", 21, :delivered)]) == :stalled(hour(22))
}

test "a missing answer leaves a parcel unchecked, unless it's known to be returning" {
  handover = scan("A", 20, :handed_over, to: "L1")
  expect progress_of([handover]) == :unchecked
  expect progress_of([handover, scan("A", 30, :return_started)]) == :returning(hour(30))
}

test "an order takes the status of the parcel that most needs attention" {
  at = hour(1)
  expect judge_order([:delivered(at), :delivered(at)]) == :delivered
  expect judge_order([:delivered(at), :moving(at)]) == :partly_delivered
  expect judge_order([:delivered(at), :unchecked]) == :unchecked
  expect judge_order([:delivered(at), :unchecked, :stalled(at)]) == :stalled
  expect judge_order([:delivered(at), :stalled(at), :returning(at)]) == :returning
}
