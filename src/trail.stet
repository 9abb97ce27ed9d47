// Follows a parcel from label to label, and picks out the scans that are really about it.
import ./answers { Answers }
import ./scans { Label, Scan, timeline }

// A parcel as the shop sent it off, with the long-distance carrier's number.
pub data Parcel { number: Text, shipped: Moment }

// The part of a journey that was made under one label.
pub data Leg {
  label: Label,
  since: Moment,   // when the parcel got this label
  until: Moment?,  // when another of the shop's parcels got it
  is_answered: Bool,
  scans: List<Scan>,  // those that are about this parcel
  older_count: Size,  // scans from before `since`
}

pub data Trail { parcel: Parcel, legs: List<Leg>, scans: List<Scan> }

// The times at which each label was put on one of the shop's parcels. Without them, a parcel that
// was lost would seem to be delivered along with the next one that got its number.
pub data Issues { times: Map<Label, List<Moment>> = Map() }

pub fn Issues.among(parcels: [Parcel], answers: Answers) -> Issues {
  var times = Map<Label, List<Moment>>()
  for parcel in parcels {
    for leg in follow(parcel, answers).legs { times.get_or_insert(leg.label, []).push(leg.since) }
  }

  Issues { times }
}

pub fn Issues.next_after(self, label: Label, since: Moment) -> Moment? {
  claim if result is some(next) {
    next > since and @times.get(label) is some(all) and all.has(next)
  }

  claim if @times.get(label) is some(all) {
    every at in all {
      if at > since { result is some(next) and next <= at }
    }
  }

  times = try @times.get(label)
  times.filter(at => at > since).min()
}

pub spec fn Leg.spans(self, at: Moment) -> Bool {
  @since <= at and if @until is some(end) { at < end } else { true }
}

// Carriers reuse numbers, so a label's scans are only this parcel's while it had that label.
fn leg_under(label: Label, since: Moment, answers: Answers, issues: Issues) -> Leg {
  scanned = answers.about(label)
  until = issues.next_after(label, since)
  Leg {
    label,
    since,
    until,
    is_answered: answers.has(label),
    scans: scanned.filter(scan => since <= scan.at and not (until is some(end) and end <= scan.at)),
    older_count: scanned.count(scan => scan.at < since),
  }
}

// Returns when the parcel got a label that a scan named at `named_at`. That scan may have been made
// late. A number isn't reused while it's on its way back, so a return that was under way by then is
// this parcel's. If it were ignored, its arrival at the sender could pass for a delivery.
fn first_had(scanned: [Scan], named_at: Moment, shipped: Moment) -> Moment {
  earlier = scanned.filter(scan => shipped <= scan.at < named_at)
  open_return = earlier.first_where(
    scan => scan.event is :return_started
      and not earlier.any(end => end.event is :delivered | :back_at_sender and end.at >= scan.at)
  )

  open_return?.at else named_at
}

fn leads_elsewhere(scan: Scan, legs: [Leg]) -> Bool {
  scan.next_label() is some(next) and not legs.any(leg => leg.label == next)
}

pub fn follow(parcel: Parcel, answers: Answers, issues: Issues = Issues {}) -> Trail {
  claim result.parcel == parcel
  claim result.legs.size > 0 and result.legs[0].since == parcel.shipped
  claim result.legs[0].label == Label { carrier: :long_distance, number: parcel.number }

  // Nothing from before the parcel shipped gets in.
  claim every scan in result.scans { parcel.shipped <= scan.at }

  // Nor does anything from before it had a label, or from after another parcel got that label.
  claim every scan in result.scans {
    any leg in result.legs { answers.about(leg.label).has(scan) and leg.spans(scan.at) }
  }

  claim every leg in result.legs { leg.until == issues.next_after(leg.label, leg.since) }

  // Every handover and new label is followed.
  claim every scan in result.scans {
    if scan.next_label() is some(next) { result.legs.any(leg => leg.label == next) }
  }

  // A later leg begins with a scan that names its label, or with a return that began before that.
  claim every leg in result.legs[1..] {
    any scan in result.scans {
      scan.next_label() == leg.label
        and (scan.at == leg.since
          or (leg.since < scan.at
            and answers.about(leg.label)
              .any(start => start.event == :return_started and start.at == leg.since)))
    }
  }

  // No scan of a label that it had is left out, and no missing answer goes unnoticed.
  claim every leg in result.legs {
    every scan in answers.about(leg.label) {
      if leg.spans(scan.at) { result.scans.has(scan) }
    }
  }

  claim every leg in result.legs { leg.is_answered == answers.has(leg.label) }

  first = Label { carrier: :long_distance, number: parcel.number }
  var legs: List<Leg> = [leg_under(first, parcel.shipped, answers, issues)]
  var scans = copy legs[0].scans

  // The earliest link goes first, so that a label that's named twice counts from the first time.
  while scans.first_where(scan => leads_elsewhere(scan, legs)) is some(link) {
    next = link.next_label() else panic("a scan that leads elsewhere names a label")
    since = first_had(answers.about(next), link.at, parcel.shipped)
    leg = leg_under(next, since, answers, issues)
    scans = timeline(scans + leg.scans)
    legs.push(leg)
  }

  Trail { parcel, legs, scans }
}
