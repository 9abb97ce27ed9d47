// The local carrier, which is asked about one number at a time.
import error
import json { Json }
import time
import web
import ./scans { Event, Label, Scan }

pub type Local { api: web.Client }

pub fn from_env() -> Local {
  api = web.from_env(url: "LOCAL_URL", bearer: "LOCAL_TOKEN")
  Local { api: web.Client { ..api, retry: web.Retry { max_attempts: 3 } } }
}

data Reply is Json { events: List<WireEvent> }
data WireEvent is Json { timestamp: time.UnixSeconds, status: Int, depot: Text?, new_number: Text? }

table event_for(status: Int) -> Event {
  10       => :announced
  20 or 21 => :in_transit
  25       => :held
  30       => :out_for_delivery
  35       => :attempt_failed
  40       => :at_pickup_point
  50 or 51 => :delivered
  60       => :relabeled
  70 or 71 => :return_started
  79       => :back_at_sender
  else     => :unknown
}

fn translate(wire: WireEvent, number: Str) -> Scan {
  Scan {
    at: wire.timestamp.moment(),
    event: event_for(wire.status),
    label: Label { carrier: :local, number },
    code: "{wire.status}",
    place: wire.depot else "",
    new_number: (wire.new_number else "").trim(),
  }
}

// A number that the carrier doesn't know, as happens just after a handover, has no scans.
pub fn Local.track(self, number: Str) -> List<Scan> {
  reply = @api.get_json<Reply>("/parcels/{number}") catch error.Error {
    cause: :missing,
    code: "404",
    ..,
  } {
    return []
  }

  reply.events.map(wire => translate(wire, number))
}
