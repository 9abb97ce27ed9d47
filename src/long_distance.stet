// The long-distance carrier, which is asked about many numbers in each call.
import json { Json, RawJson }
import web
import ./scans { Event, Label, Scan }

// The carrier refuses a call with more numbers than this.
pub const batch_size = 50

pub type LongDistance { api: web.Client }

pub fn from_env() -> LongDistance {
  api = web.from_env(url: "LONG_DISTANCE_URL", bearer: "LONG_DISTANCE_TOKEN")
  LongDistance { api: web.Client { ..api, retry: web.Retry { max_attempts: 3 } } }
}

data Question is Json { numbers: List<Text> }

// Each parcel is decoded by itself, so that one bad scan doesn't cost the whole batch.
data Reply is Json { parcels: Map<Text, RawJson> }

data WireScan is Json { time: Moment, code: Text, place: Text?, new_number: Text? }

table event_for(code: Str) -> Event {
  "LC"                 => :announced
  "PU" or "AR" or "DP" => :in_transit
  "CH" or "EX"         => :held
  "RL"                 => :relabeled
  "HO"                 => :handed_over
  "OD"                 => :out_for_delivery
  "DA"                 => :attempt_failed
  "DL"                 => :delivered
  "RS"                 => :return_started
  "RD"                 => :back_at_sender
  else                 => :unknown
}

fn translate(wire: WireScan, number: Str) -> Scan {
  Scan {
    at: wire.time,
    event: event_for(wire.code),
    label: Label { carrier: :long_distance, number },
    code: wire.code,
    place: wire.place else "",
    new_number: (wire.new_number else "").trim(),
  }
}

// Returns the scans of each number. One that the reply leaves out or garbles is logged and left
// out.
pub fn LongDistance.track(self, numbers: [Text]) -> Map<Text, List<Scan>> {
  require numbers.size <= batch_size

  question = json.encode(Question { numbers })
  reply = @api.post_json<Reply>("/track", question, effect: :reads)

  var found = Map<Text, List<Scan>>()
  for number in numbers {
    entry = reply.parcels.get(number) else {
      Log.line("parcels: the long-distance carrier's reply leaves out {number}")
      continue
    }

    wire_scans = entry.decode<List<WireScan>>() catch e {
      Log.line("parcels: can't read the long-distance carrier's scans of {number}: {e}")
      continue
    }

    found[number] = wire_scans.map(wire => translate(wire, number))
  }

  found
}
