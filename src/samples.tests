// Short ways to write scans in tests. Times are in hours since 1970.
import ./answers { Answers }
import ./scans { Event, Label, Scan }

pub fn hour(n: Int) -> Moment { Moment.epoch() + 1h * n }

// In tests, the local carrier's numbers begin with L.
pub fn label(number: Str) -> Label {
  Label { carrier: if number.starts_with("L") { :local } else { :long_distance }, number }
}

pub fn scan(number: Str, at: Int, event: Event, to: Str = "") -> Scan {
  Scan { at: hour(at), event, label: label(number), new_number: to }
}

// Every label that has a scan is answered, and so is each of `unknown`.
pub fn answers_with(scanned: [Scan], unknown: [Str] = []) -> Answers {
  var answers = Answers.new()
  for number in unknown { answers.record(label(number), []) }
  for one in scanned {
    answers.record(one.label, scanned.filter(other => other.label == one.label))
  }

  answers
}
