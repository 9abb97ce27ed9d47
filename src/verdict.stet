// Judges a parcel by its trail, and an order by its parcels.
import ./scans { Scan }
import ./trail { Trail }

// Each time is that of the scan that decided it, or else the time of shipping.
pub type Progress =
  | returning(since: Moment)
  | stalled(since: Moment)
  | unchecked
  | moving(as_of: Moment)
  | delivered(at: Moment)

fn is_return(scan: Scan) -> Bool { scan.event is :return_started | :back_at_sender }

fn gives_up_label(scan: Scan) -> Bool {
  scan.event is :handed_over | :relabeled and scan.next_label() != scan.label
}

// A carrier may close a label that it has passed on with "delivered", meaning to the next depot. So
// a delivery only counts under a label that the parcel kept, or had got back by then.
pub fn is_superseded(delivery: Scan, scans: [Scan]) -> Bool {
  scans.any(
    out => out.label == delivery.label
      and gives_up_label(out)
      and not scans.any(
        back => back.next_label() == delivery.label and out.at < back.at <= delivery.at
      )
  )
}

// A scan that's dated after `now` has a wrong time. It can't deliver a parcel or hide a stall, but
// it can show that the parcel is going back.
pub fn judge_parcel(trail: Trail, now: Moment, patience: Duration) -> Progress {
  // Arrival back at the sender never counts, even if it's scanned as a delivery.
  claim (result is :returning(_))
    == trail.scans.any(scan => scan.event == :return_started or scan.event == :back_at_sender)

  // Nothing else is concluded while an answer is missing.
  claim (result is :unchecked)
    == (result is not :returning(_) and trail.legs.any(leg => not leg.is_answered))

  claim if result is :delivered(at) {
    at <= now
      and trail.scans.any(
        scan => scan.event == :delivered and scan.at == at and stayed_with_label(scan, trail.scans)
      )
  }

  claim if result is :moving(_) | :stalled(_) {
    not trail.scans.any(
      scan => scan.event == :delivered and scan.at <= now and stayed_with_label(scan, trail.scans)
    )
  }

  claim if result is :moving(_) { has_moved_within(trail, now, patience) }
  claim if result is :stalled(_) { not has_moved_within(trail, now, patience) }

  scans = trail.scans
  if scans.filter(is_return).map(scan => scan.at).min() is some(at) { return :returning(at) }
  if trail.legs.any(leg => not leg.is_answered) { return :unchecked }

  past = scans.filter(scan => scan.at <= now)
  deliveries = past.filter(scan => scan.event is :delivered and not is_superseded(scan, scans))
  if deliveries.map(scan => scan.at).max() is some(at) { return :delivered(at) }

  last_moved = past.filter(scan => scan.event.is_movement).map(scan => scan.at).max()
  since = max(last_moved else trail.parcel.shipped, trail.parcel.shipped)
  if now - since > patience { :stalled(since) } else { :moving(since) }
}

spec fn stayed_with_label(delivery: Scan, scans: [Scan]) -> Bool {
  every out in scans {
    if out.label == delivery.label and out.event is :handed_over | :relabeled {
      out.next_label() == delivery.label or any back in scans {
        back.next_label() == delivery.label and out.at < back.at <= delivery.at
      }
    }
  }
}

spec fn has_moved_within(trail: Trail, now: Moment, patience: Duration) -> Bool {
  now - trail.parcel.shipped <= patience or any scan in trail.scans {
    scan.event.is_movement and scan.at <= now and now - scan.at <= patience
  }
}

// Those that need attention come first, as they do in the report.
pub table Status   | title: Str {
  returning        | "returning"
  stalled          | "stalled"
  unchecked        | "unchecked"
  partly_delivered | "partly delivered"
  moving           | "moving"
  delivered        | "delivered"
}

pub fn judge_order(parcels: [Progress]) -> Status {
  claim (result == :delivered)
    == (parcels.size > 0 and every parcel in parcels { parcel is :delivered(_) })
  claim (result == :returning) == any parcel in parcels { parcel is :returning(_) }

  // Trouble with one parcel is never hidden by the others.
  claim if result is :moving | :partly_delivered {
    every parcel in parcels { parcel is :moving(_) | :delivered(_) }
  }

  claim if any parcel in parcels { parcel is :stalled(_) } { result is :stalled | :returning }

  claim if result == :stalled {
    any parcel in parcels { parcel is :stalled(_) }
  }

  claim if result == :unchecked {
    any parcel in parcels { parcel is :unchecked }
  }

  claim if result == :partly_delivered {
    any parcel in parcels { parcel is :delivered(_) }
  }

  claim if result == :moving {
    every parcel in parcels { parcel is :moving(_) }
  }

  if parcels.any(parcel => parcel is :returning(_)) { return :returning }
  if parcels.any(parcel => parcel is :stalled(_)) { return :stalled }
  if parcels.any(parcel => parcel is :unchecked) { return :unchecked }
  if not parcels.any(parcel => parcel is :delivered(_)) { return :moving }
  if parcels.all(parcel => parcel is :delivered(_)) { :delivered } else { :partly_delivered }
}
