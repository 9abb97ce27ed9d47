import ./samples { hour, label }

fn track_with_reply(numbers: [Text], parcels: Str) -> Map<Text, List<Scan>> {
  var http = web.FakeHttp { replies: [web.reply(200, `{"parcels":` + parcels + "}")] }
  carrier = LongDistance { api: web.Client { site: web.site("https://carrier.example") } }
  with Http = edit http { carrier.track(numbers) }
}

test "a scan is translated, whatever its time zone" {
  found = track_with_reply(
    ["A"],
    `{"A":[{"time":"1970-01-01T05:00:00+02:00","code":"HO","place":"Lyon","new_number":"L1"}]}`,
  )
  expect found.get("A") == [
    Scan {
      at: hour(3),
      event: :handed_over,
      label: label("A"),
      code: "HO",
      place: "Lyon",
      new_number: "L1",
    },
  ]
}

test "only DL is a delivery, and only RS and RD are returns" (code: Text) {
  expect (event_for(code) == :delivered) == (code == "DL")
  expect (event_for(code) is :return_started | :back_at_sender) == (code == "RS" or code == "RD")
}

test "a number that's garbled or left out has no answer, and the others keep theirs" {
  found = track_with_reply(
    ["unknown", "garbled", "null", "missing"],
    `{"unknown":[],"garbled":[{"time":"noon","code":"RS"}],"null":null,"unasked":[]}`,
  )
  expect found.keys() == ["unknown"]
}
