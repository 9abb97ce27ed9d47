import ./samples { scan }

test "a scan that arrives late takes its place by time" {
  picked_up = scan("A", 1, :in_transit)
  delivered = scan("A", 9, :delivered)
  expect timeline([delivered, picked_up]) == [picked_up, delivered]
}

test "a scan that is sent twice is kept once" {
  held = scan("A", 1, :held)
  moved = scan("A", 1, :in_transit)
  expect timeline([held, moved, held]) == [moved, held]
}
