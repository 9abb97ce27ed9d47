// Asks the carriers about the parcels, and then about each label that their answers lead to.
import tasks
import ./answers { Answers }
import ./local { Local }
import ./long_distance { LongDistance }
import ./scans { Carrier, Label, Scan }
import ./trail { Parcel, follow }

const calls_at_once = 8
const calls_in_a_round = 32

pub data Carriers { long_distance: LongDistance, local: Local }

table batch_size(carrier: Carrier) -> Int {
  :long_distance => long_distance.batch_size
  :local         => 1
}

// Makes one call. If it fails, that's logged, and its numbers are left without an answer.
fn Carriers.call(self, carrier: Carrier, numbers: [Text]) -> Map<Text, List<Scan>> {
  match carrier {
    :long_distance => @long_distance.track(numbers)
    :local => Map.of_pairs([(numbers[0], @local.track(numbers[0]))])
  } catch e {
    Log.line("parcels: the {carrier.title} carrier gave no answer about {numbers}: {e}")
    Map()
  }
}

// Gives up on the carrier once a whole round of calls has failed. Otherwise one that hangs would
// hold up the report for hours, with a timeout for each parcel.
fn Carriers.ask(self, carrier: Carrier, numbers: [Text], edit answers: Answers) {
  batches = numbers.chunks(batch_size(carrier)).list()
  var is_down = false
  for round in batches.chunks(calls_in_a_round) {
    if is_down {
      return Log.line(
        "parcels: the {carrier.title} carrier seems to be down, so its other numbers are skipped"
      )
    }

    replies = tasks.map(round, max_tasks: calls_at_once, batch => @call(carrier, batch))
    is_down = replies.all(found => found.is_empty())
    for found in replies {
      for number, arrived in found { answers.record(Label { carrier, number }, arrived) }
    }
  }
}

// Each label is asked about once, so this ends even if labels lead back to each other.
pub fn Carriers.look_up(self, parcels: [Parcel]) -> Answers {
  var answers = Answers.new(), asked = Set<Label>()
  loop {
    var wanted = List<Label>()
    for parcel in parcels {
      for leg in follow(parcel, answers).legs {
        if asked.add(leg.label) { wanted.push(leg.label) }
      }
    }

    if wanted.is_empty() { return answers }
    for carrier in Carrier.all {
      numbers = wanted.filter(label => label.carrier == carrier).map(label => label.number)
      @ask(carrier, numbers, edit answers)
    }
  }
}
