// Scans in the one vocabulary that both carriers' codes are translated into.

pub table Carrier | title: Str {
  long_distance   | "long-distance"
  local           | "local"
}

// A tracking number only means something to the carrier that issued it.
pub data Label { carrier: Carrier, number: Text }

// `is_movement` says whether the scan shows that the parcel got somewhere. The other scans can
// repeat for weeks while it lies on a shelf. Scans with the same time are listed in this order.
pub table Event    | is_movement: Bool | title: Str {
  announced        | false             | "label created"
  relabeled        | true              | "relabeled"
  handed_over      | true              | "handed over"
  in_transit       | true              | "in transit"
  held             | false             | "held up"
  out_for_delivery | true              | "out for delivery"
  attempt_failed   | false             | "delivery failed"
  at_pickup_point  | true              | "waiting at a pickup point"
  return_started   | true              | "returning to the sender"
  delivered        | true              | "delivered"
  back_at_sender   | true              | "back at the sender"
  unknown          | false             | "unknown code"
}

pub data Scan {
  at: Moment,
  event: Event,
  label: Label,
  code: Text = "",  // the carrier's own code
  place: Text = "",
  new_number: Text = "",  // empty unless a handover or a relabeling names one
}

// Returns the label that the parcel travels under after this scan, if the scan names a new one.
pub fn Scan.next_label(self) -> Label? {
  if @new_number.is_empty() { return none }
  if @event is :handed_over { return Label { carrier: :local, number: @new_number } }
  if @event is :relabeled {
    return Label { carrier: @label.carrier, number: @new_number }
  }

  none
}

fn Scan.sort_key(self) -> (Moment, Int, Int, Text, Text, Text, Text) {
  (@at, Int(@event), Int(@label.carrier), @label.number, @code, @place, @new_number)
}

// Returns the scans oldest first, with each only once. Every field takes part in the order, so
// nothing is left of how they arrived, even among scans with the same time.
pub fn timeline(scans: [Scan]) -> List<Scan> {
  claim every scan in scans { result.has(scan) }
  claim every scan in result { scans.has(scan) }
  claim every i in 1..result.size { result[i - 1].at <= result[i].at }

  var ordered = scans.sorted_by(scan => scan.sort_key())
  ordered.dedup()
  ordered
}

pub proof fn arrival_order_is_forgotten(a: [Scan], b: [Scan]) {
  require is_permutation(a, b)

  claim identical(timeline(a), timeline(b))
}
