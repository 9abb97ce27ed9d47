// Follows a parcel from label to label, and picks out the scans that are really about it.
import ./answers { Answers }
import ./scans { Label, Scan, timeline }

// A parcel as the shop sent it off, with the long-distance carrier's number.
pub data Parcel { number: Text, shipped: Moment }

// The part of a journey that was made under one label.
pub data Leg {
  label: Label,
  since: Moment,  // when the parcel got this label
  is_answered: Bool,
  scans: List<Scan>,  // those that are about this parcel
  older_count: Size,  // scans from before it had the label
}

pub data Trail { parcel: Parcel, legs: List<Leg>, scans: List<Scan> }

// Carriers reuse numbers, so what was scanned before `since` belongs to an older shipment.
fn leg_under(label: Label, since: Moment, answers: Answers) -> Leg {
  scanned = answers.about(label)
  Leg {
    label,
    since,
    is_answered: answers.has(label),
    scans: scanned.filter(scan => since <= scan.at),
    older_count: scanned.count(scan => scan.at < since),
  }
}

fn leads_elsewhere(scan: Scan, legs: [Leg]) -> Bool {
  scan.next_label() is some(next) and not legs.any(leg => leg.label == next)
}

pub fn follow(parcel: Parcel, answers: Answers) -> Trail {
  claim result.parcel == parcel
  claim result.legs.size > 0 and result.legs[0].since == parcel.shipped
  claim result.legs[0].label == Label { carrier: :long_distance, number: parcel.number }

  // Nothing from before the parcel shipped gets in.
  claim every scan in result.scans { parcel.shipped <= scan.at }

  // Every handover and new label is followed.
  claim every scan in result.scans {
    if scan.next_label() is some(next) { result.legs.any(leg => leg.label == next) }
  }

  // No scan of a label that it had is left out, and no missing answer goes unnoticed.
  claim every leg in result.legs {
    every scan in answers.about(leg.label) {
      if leg.since <= scan.at { result.scans.has(scan) }
    }
  }

  claim every leg in result.legs { leg.is_answered == answers.has(leg.label) }

  first = Label { carrier: :long_distance, number: parcel.number }
  var legs: List<Leg> = [leg_under(first, parcel.shipped, answers)]
  var scans = copy legs[0].scans

  // The earliest link goes first, so that a label that's named twice counts from the first time.
  while scans.first_where(scan => leads_elsewhere(scan, legs)) is some(link) {
    next = link.next_label() else panic("a scan that leads elsewhere names a label")
    leg = leg_under(next, link.at, answers)
    scans = timeline(scans + leg.scans)
    legs.push(leg)
  }

  Trail { parcel, legs, scans }
}
