// These tests run the real main against two fake carriers. Each begins on 2027-03-01 at 09:00 UTC.
import json { Json }
import server/scenarios {
  CommandResult, FakeResponse, PeerRequest, Peers, checkpoint, peer_address, run_command, set_peer,
  write_file,
}

with scenarios

// ## The fake carriers

// `scans` has the JSON of each number's scans.
shared type FakeCarriers { scans: Map<Text, List<Text>> = Map() }

data Batch is Json { numbers: List<Text> }

fn FakeCarriers.add(edit self, number: Str, scan: Str) {
  @scans.get_or_insert(number, []).push(scan)
}

FakeCarriers is Peers {
  fn respond(edit self, request: PeerRequest) -> FakeResponse {
    // Each carrier gets its own token, and never the other's.
    expect request.header("authorization") == "Bearer placeholder-{request.peer}"
    match request.route {
      ["POST", "track"] if request.peer == "far" => {
        batch = json.try_decode<Batch>(request.body) else return FakeResponse { status: 400 }
        expect 1 <= batch.numbers.size <= 50
        var parcels = json.object()
        for number in batch.numbers {
          parcels = parcels.raw_list(number, @scans.get(number) else [])
        }

        FakeResponse { body: `{"parcels":` + parcels.finish() + "}" }
      }
      ["GET", "parcels", number] if request.peer == "near" => {
        events = @scans.get(number) else return FakeResponse { status: 404 }
        FakeResponse { body: json.object().raw_list("events", events).finish() }
      }
      else => FakeResponse { status: 400 }
    }
  }
}

with Peers = FakeCarriers {}

fn noon_in_february(day: Int) -> Moment { Moment.from_seconds(1_801_396_800) + 24h * day }

fn far_scan(number: Str, day: Int, code: Str, to: Str = "") {
  at = "{noon_in_february(day)}"
  Peers.add(number, json.object().put("time", at).put("code", code).put("new_number", to).finish())
}

fn near_scan(number: Str, day: Int, status: Int, to: Str = "") {
  at = noon_in_february(day).seconds()
  Peers.add(
    number,
    json.object().put("timestamp", at).put("status", status).put("new_number", to).finish(),
  )
}

fn with_carriers(scene: fn()) {
  variables: [Str] = [
    "LONG_DISTANCE_URL={peer_address("far")}",
    "LONG_DISTANCE_TOKEN=placeholder-far",
    "LOCAL_URL={peer_address("near")}",
    "LOCAL_TOKEN=placeholder-near",
  ]
  scenarios.run(main, autostart: false, settings: variables, scene)
}

// Each row is an order and a number, which shipped on February 20.
fn write_orders(rows: [Text]) {
  write_file(
    "orders.csv",
    "order,tracking,shipped\n" + rows.map(row => "{row},2027-02-20\n").join(""),
  )
}

fn verdicts(run: CommandResult) -> List<Text> {
  run.stdout.lines().filter_map(line => line.strip_prefix("Order ")).map(line => "{line}")
}

// ## A morning with an order of each kind

fn set_up_morning() {
  write_orders(["1,A", "2,B", "2,C", "3,D", "4,E", "5,F"])
  far_scan("A", 21, "RL", to: "A2")
  far_scan("A2", 22, "HO", to: "L1")
  near_scan("L1", 23, 60, to: "L2")
  near_scan("L2", 24, 50)
  far_scan("B", 24, "DL")
  far_scan("C", 28, "DP")
  far_scan("D", 3, "DL")
  far_scan("D", 27, "HO", to: "L3")
  far_scan("E", 21, "PU")
  far_scan("F", 22, "HO", to: "L4")
  near_scan("L4", 27, 50)
  near_scan("L4", 25, 70)
}

const morning_verdicts: List<Text> = [
  "5: returning",
  "4: stalled",
  "2: partly delivered (1 of 2 parcels delivered)",
  "3: moving",
  "1: delivered",
]

test "each order gets its verdict" {
  with_carriers(() => {
    set_up_morning()
    run = run_command("orders.csv")
    expect verdicts(run) == morning_verdicts
    expect run.exit_code == 0 and run.stderr == ""
    expect verdicts(run_command("orders.csv --stall-days 8")).has("4: moving")
  })
}

test "when the local carrier is down, only the orders that it has are unchecked" {
  with_carriers(() => {
    set_up_morning()
    set_peer("near", each(:down, :stall, :status(401), :status(503)))
    run = run_command("orders.csv")
    expect verdicts(run)
      == ["4: stalled", "1: unchecked", "3: unchecked", "5: unchecked", morning_verdicts[2]]
    expect run.exit_code == 1
    expect run.stderr.lines()
        .map(line => line.starts_with("parcels: the local carrier gave no answer"))
      == [true, true, true]
  })
}

test "whatever fails, an order gets its true verdict or is unchecked" {
  with_carriers(() => {
    set_up_morning()
    run = simulate(only: [], () => {
      set_peer("far", :flaky(30))
      set_peer("near", :flaky(30))
      run_command("orders.csv")
    })

    found = verdicts(run)
    expect found.size == 5
    expect found.all(verdict => morning_verdicts.has(verdict) or verdict.contains("unchecked"))
    expect run.exit_code == if found == morning_verdicts { 0 } else { 1 }
  })
}

// ## Calls

test "numbers are asked about in batches, each once" {
  with_carriers(() => {
    write_orders(List.filled_by(240, i => "{i},N{i % 120}"))
    far_scan("N0", 21, "RL", to: "N1")
    far_scan("N1", 22, "RL", to: "N0")
    since = checkpoint()
    expect verdicts(run_command("orders.csv")).size == 240
    expect since.outgoing_calls("POST /track").size == 3
  })
}

fn hand_over_orders(count: Size) {
  write_orders(List.filled_by(count, i => "{i},N{i}"))
  for i in 0..count { far_scan("N{i}", 28, "HO", to: "L{i}") }
}

test "a carrier that hangs is given up on within a few minutes" {
  with_carriers(() => {
    hand_over_orders(300)
    set_peer("near", :stall)
    started = Clock.now()
    run = run_command("orders.csv")
    expect Clock.now() - started < 3m
    expect run.exit_code == 1 and run.stdout.starts_with("300 orders: 300 unchecked.")
    expect run.stderr.contains("the local carrier seems to be down")
  })
}

test "a carrier that knows none of the numbers isn't taken to be down" {
  with_carriers(() => {
    hand_over_orders(70)
    run = run_command("orders.csv")
    expect run.exit_code == 0 and run.stdout.starts_with("70 orders: 70 moving.")
  })
}

test "a bad file or option is refused before any call" {
  with_carriers(() => {
    write_orders(["1,A", "1,"])
    since = checkpoint()
    expect run_command("orders.csv") == CommandResult {
      exit_code: 2,
      stderr: "parcels: orders.csv: line 3: the tracking number is blank\n",
    }

    expect run_command("missing.csv").exit_code == 2
    write_orders(["1,A"])
    expect run_command("orders.csv --stall-days 0").exit_code == 2
    expect run_command("LOCAL_URL=nowhere orders.csv").exit_code == 2
    expect since.outgoing_calls("POST").is_empty()
  })
}
