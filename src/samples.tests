// Short ways to write scans in tests. Times are in hours since 1970.
import ./scans { Event, Label, Scan }

pub fn hour(n: Int) -> Moment { Moment.epoch() + 1h * n }

// In tests, the local carrier's numbers begin with L.
pub fn label(number: Str) -> Label {
  Label { carrier: if number.starts_with("L") { :local } else { :long_distance }, number }
}

pub fn scan(number: Str, at: Int, event: Event, to: Str = "") -> Scan {
  Scan { at: hour(at), event, label: label(number), new_number: to }
}
