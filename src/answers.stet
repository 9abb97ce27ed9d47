// What the carriers have said about each label. The rest of the program reads scans only from here,
// and they're put in order on the way in, so it can't see the order that they arrived in.
import ./scans { Label, Scan, timeline }

pub type Answers { timelines: Map<Label, List<Scan>> }

pub fn Answers.new() -> Answers { Answers { timelines: Map() } }

// `arrived` is empty if the carrier doesn't know the number. If it didn't answer, record nothing.
pub fn Answers.record(edit self, label: Label, arrived: [Scan]) {
  claim @has(label) and @about(label) == timeline(arrived)
  claim every other: Label {
    if other != label {
      @has(other) == (old self).has(other) and @about(other) == (old self).about(other)
    }
  }

  @timelines[label] = timeline(arrived)
}

pub fn Answers.has(self, label: Label) -> Bool { @timelines.has(label) }

pub fn Answers.about(self, label: Label) -> [Scan] { @timelines.get(label) else [] }
