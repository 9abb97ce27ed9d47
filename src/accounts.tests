import random
import ./samples { answers_with, hour, scan }
import ./scans { Event, Scan }
import ./trail { Parcel }

const order = Order {
  id: "7",
  parcels: [Parcel { number: "A", shipped: hour(2) }, Parcel { number: "B", shipped: hour(2) }],
}

fn account_with(scanned: [Scan]) -> Account {
  answers = answers_with(scanned, unknown: ["A", "B", "C", "L1", "L2"])
  account_for_all([order], answers, hour(6), 2h)[0]
}

// There are few numbers and times, so that generated scans often tie, repeat and lead to each
// other.
type Pick = Int where 0 <= it <= 4
type Hour = Int where 0 <= it <= 7
data Sighting { number: Pick, at: Hour, event: Event, to: Pick }

fn Sighting.scan(self) -> Scan {
  numbers = ["A", "B", "L1", "L2", "C"]
  scan(numbers[@number], @at, @event, to: numbers[@to])
}

test "an order is delivered with its last parcel" {
  first = [scan("A", 3, :delivered), scan("B", 5, :handed_over, to: "L1")]
  expect account_with(first).status == :partly_delivered
  expect account_with(first + [scan("L1", 6, :delivered)]).status == :delivered
}

// Each order has one parcel, which is given as its number and the hour when it shipped.
fn statuses(parcels: [(Str, Int)], scanned: [Scan]) -> List<Status> {
  orders = parcels.map(((number, at)) => Order {
    id: number,
    parcels: [Parcel { number, shipped: hour(at) }],
  })

  account_for_all(orders, answers_with(scanned), hour(100), 24h).map(account => account.status)
}

test "a lost parcel isn't delivered along with a later one that got its number" {
  expect statuses(
    [("A", 1), ("A", 50)],
    [scan("A", 2, :in_transit), scan("A", each(50, 60), :delivered)],
  ) == [:stalled, :delivered]

  local_reuse = [
    scan("A", 2, :handed_over, to: "L1"),
    scan("B", 55, :handed_over, to: "L1"),
    scan("L1", 60, :delivered),
  ]
  expect statuses([("B", 50), ("A", 1)], local_reuse) == [:delivered, :stalled]
}

test "a delivered parcel doesn't turn back with a later one that got its number" {
  expect statuses([("A", 1), ("A", 50)], [scan("A", 2, :delivered), scan("A", 60, :return_started)])
    == [:delivered, :returning]
}

test "orders that shipped in one box share its scans" {
  expect statuses([("A", 1), ("A", 1)], [scan("A", 2, :delivered)]) == [:delivered, :delivered]
}

test "the order of arrival changes nothing" (sightings: List<Sighting>, seed: u64) {
  scanned = sightings.map(sighting => sighting.scan())
  var shuffled = copy scanned, rng = random.new(seed)
  rng.shuffle(edit shuffled)
  expect account_with(shuffled) == account_with(scanned)
}

test "scans from before the order shipped change no verdict" (sightings: List<Sighting>) {
  scanned = sightings.map(sighting => sighting.scan())
  with_older = account_with(scanned)
  without = account_with(scanned.filter(one => one.at >= hour(2)))
  expect with_older.status == without.status
  expect with_older.parcels.map(parcel => parcel.progress)
    == without.parcels.map(parcel => parcel.progress)
}
