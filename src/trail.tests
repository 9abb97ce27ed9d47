import ./samples { answers_with, hour, scan }

// Parcel A shipped at hour 10.
fn trail_of(scanned: [Scan]) -> Trail {
  follow(Parcel { number: "A", shipped: hour(10) }, answers_with(scanned))
}

fn Trail.numbers(self) -> List<Text> { @legs.map(leg => leg.label.number) }

test "a parcel is followed through new labels at both carriers" {
  journey = [
    scan("A", 11, :relabeled, to: "B"),
    scan("B", 12, :handed_over, to: "L1"),
    scan("L1", 13, :relabeled, to: "L2"),
    scan("L2", 14, :delivered),
  ]
  trail = trail_of(journey.reversed())
  expect trail.numbers() == ["A", "B", "L1", "L2"]
  expect trail.scans == journey
}

test "scans count from the moment of shipping" {
  trail = trail_of([9, 10, 100].map(at => scan("A", at, :in_transit)))
  expect trail.scans.map(one => one.at) == [hour(10), hour(100)]
  expect trail.legs[0].older_count == 1
}

test "an older shipment's handover isn't followed" {
  trail = trail_of([scan("A", 5, :handed_over, to: "L1"), scan("L1", 20, :delivered)])
  expect trail.numbers() == ["A"] and trail.scans.is_empty()
}

test "a new label's scans count from the first time that it's named" {
  trail = trail_of([
    scan("L1", 15, :delivered),
    scan("A", 40, :handed_over, to: "L1"),
    scan("L1", 30, :in_transit),
    scan("A", 20, :handed_over, to: "L1"),
  ])
  expect trail.legs[1].scans == [scan("L1", 30, :in_transit)]
  expect trail.legs[1].older_count == 1
}

test "labels that lead back to each other are each followed once" {
  trail = trail_of([scan("A", 11, :relabeled, to: "B"), scan("B", 12, :relabeled, to: "A")])
  expect trail.numbers() == ["A", "B"] and trail.scans.size == 2
}

test "a label that nobody answered for ends the trail" {
  trail = trail_of([scan("A", 11, :handed_over, to: "L1")])
  expect trail.legs.map(leg => leg.is_answered) == [true, false]
}
