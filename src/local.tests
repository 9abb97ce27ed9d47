import ./samples { hour, label }

fn track_with_reply(status: u16, body: Str) -> List<Scan> {
  var http = web.FakeHttp { replies: [web.reply(status, body)] }
  carrier = Local { api: web.Client { site: web.site("https://carrier.example") } }
  with Http = edit http { carrier.track("L1") }
}

test "a scan is translated" {
  found = track_with_reply(
    200,
    `{"events":[{"timestamp":7200,"status":60,"depot":"Metz","new_number":"L2"}]}`,
  )
  expect found == [
    Scan {
      at: hour(2),
      event: :relabeled,
      label: label("L1"),
      code: "60",
      place: "Metz",
      new_number: "L2",
    },
  ]
}

test "only 50 and 51 are deliveries, and only 70, 71 and 79 are returns" {
  status = each(0..100)
  expect (event_for(status) == :delivered) == (status is 50 | 51)
  expect (event_for(status) is :return_started | :back_at_sender) == (status is 70 | 71 | 79)
}

test "an unknown number has no scans" { expect track_with_reply(404, "").is_empty() }

test "an error or a garbled reply isn't taken for an unknown number" {
  expect track_with_reply(each(401, 410, 500), `{"events":[]}`) fails error.Error { .. }

  garbled = each("<html>", `{}`, `{"events":[{"timestamp":1799000000000,"status":50}]}`)
  expect track_with_reply(200, garbled) fails error.Error { .. }
}
