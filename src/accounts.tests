import random
import ./samples { answers_with, hour, scan }
import ./scans { Event, Scan }
import ./trail { Parcel }

const order = Order {
  id: "7",
  parcels: [Parcel { number: "A", shipped: hour(2) }, Parcel { number: "B", shipped: hour(2) }],
}

fn account_with(scanned: [Scan]) -> Account {
  account_for(order, answers_with(scanned, unknown: ["A", "B", "C", "L1", "L2"]), hour(6), 2h)
}

// There are few numbers and times, so that generated scans often tie, repeat and lead to each
// other.
type Pick = Int where 0 <= it <= 4
type Hour = Int where 0 <= it <= 7
data Sighting { number: Pick, at: Hour, event: Event, to: Pick }

fn Sighting.scan(self) -> Scan {
  numbers = ["A", "B", "L1", "L2", "C"]
  scan(numbers[@number], @at, @event, to: numbers[@to])
}

test "an order is delivered with its last parcel" {
  first = [scan("A", 3, :delivered), scan("B", 5, :handed_over, to: "L1")]
  expect account_with(first).status == :partly_delivered
  expect account_with(first + [scan("L1", 6, :delivered)]).status == :delivered
}

test "the order of arrival changes nothing" (sightings: List<Sighting>, seed: u64) {
  scanned = sightings.map(sighting => sighting.scan())
  var shuffled = copy scanned, rng = random.new(seed)
  rng.shuffle(edit shuffled)
  expect account_with(shuffled) == account_with(scanned)
}

test "scans from before the order shipped change no verdict" (sightings: List<Sighting>) {
  scanned = sightings.map(sighting => sighting.scan())
  with_older = account_with(scanned)
  without = account_with(scanned.filter(one => one.at >= hour(2)))
  expect with_older.status == without.status
  expect with_older.parcels.map(parcel => parcel.progress)
    == without.parcels.map(parcel => parcel.progress)
}
