// Reads the shop's orders, from CSV that has a row for each parcel.
import csv
import time
import ./trail { Parcel }

pub data Order { id: Text, parcels: List<Parcel> }

pub table Mistake    | message: LogLine {
  no_order           | "the order is blank"
  no_number          | "the tracking number is blank"
  bad_time           | "shipped has to be a date or a time, as in 2027-01-04 or 2027-01-04T09:30:00+01:00"
  two_shipping_times | "an earlier row gives this parcel another shipping time"
}

pub data BadRow { line: Size, mistake: Mistake }

BadRow is Shown {
  fn text(self) -> LogLine { "line {@line}: {@mistake.message}" }
}

pub data MissingColumn { name: Text }

MissingColumn is Shown {
  fn text(self) -> LogLine { "the first row has no column named {@name}" }
}

// A date stands for the start of that day in UTC.
fn parse_shipped(text: Str) -> Moment? {
  time.parse(text) else time.Date.parse(text)?.start_of_day()
}

fn column(rows: csv.Reader, name: Str) -> Size {
  rows.names.find_where(heading => heading.trim().equals_no_case_ascii(name))
    else fail MissingColumn { name }
}

// One bad row fails the whole file, because an order that lost a parcel could pass for delivered.
pub fn parse(text: Str) -> List<Order> {
  var rows = csv.named_reader(text, ',')
  order_column = column(rows, "order")
  number_column = column(rows, "tracking")
  shipped_column = column(rows, "shipped")

  var shipped_by_order = Map<Text, Map<Text, Moment>>()
  while rows.next() {
    line = rows.line
    id = rows.row[order_column].trim()
    number = rows.row[number_column].trim()
    if id.is_empty() { fail BadRow { line, mistake: :no_order } }
    if number.is_empty() { fail BadRow { line, mistake: :no_number } }
    shipped = parse_shipped(rows.row[shipped_column].trim())
      else fail BadRow { line, mistake: :bad_time }

    // An export with a row for each item repeats the parcel that they're packed in.
    edit shipped_by_number = shipped_by_order.get_or_insert(id, Map())
    if shipped_by_number.get_or_insert(number, shipped) != shipped {
      fail BadRow { line, mistake: :two_shipping_times }
    }
  }

  shipped_by_order.map((id, shipped_by_number) => Order {
    id,
    parcels: shipped_by_number.map((number, shipped) => Parcel { number, shipped }),
  })
}
