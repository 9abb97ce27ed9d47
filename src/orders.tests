import ./samples { hour }

const header = "order,tracking,shipped\n"

test "an order's parcels are gathered from all of its rows, each once" {
  rows = "7,A,1970-01-02\n8,B,1970-01-02\n7,C,1970-01-02T03:00:00+01:00\n7,A,1970-01-02\n"
  [first, second] = parse(header + rows) else panic("there are two orders")
  expect first.id == "7" and second.id == "8"
  expect first.parcels
    == [Parcel { number: "A", shipped: hour(24) }, Parcel { number: "C", shipped: hour(26) }]
}

test "a spreadsheet's export is read" {
  text = "\u{feff}Shipped,Customer,Order, Tracking\r\n1970-01-02,\"Lee, Ann\", 7 , A \r\n"
  expect parse(text) == [Order { id: "7", parcels: [Parcel { number: "A", shipped: hour(24) }] }]
}

test "a bad row is refused, with its line" {
  start = header + "7,A,1970-01-02\n"
  expect parse(start + " ,B,1970-01-02") fails BadRow { line: 3, mistake: :no_order }
  expect parse(start + "7,,1970-01-02") fails BadRow { line: 3, mistake: :no_number }
  expect parse(start + "7,B,1970-01-02T10:00:00") fails BadRow { line: 3, mistake: :bad_time }
  expect parse(start + "7,A,1970-01-03") fails BadRow { line: 3, mistake: :two_shipping_times }
  expect parse(start + "7,B") fails csv.ParseError { line: 3, .. }
}

test "a file needs its columns, but no rows" {
  expect parse(header).is_empty()
  expect parse("order,tracking\n") fails MissingColumn { name: "shipped" }
  expect parse("") fails MissingColumn { name: "order" }
}
