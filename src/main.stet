// parcels ORDERS [--stall-days N]
//
// Tells a shop's support desk which orders need attention, from two carriers' tracking scans.
import cli
import client
import io
import ./accounts { account_for_all }
import ./local
import ./long_distance
import ./lookup { Carriers }
import ./orders
import ./report

// Reports where each order's parcels are. Set LONG_DISTANCE_URL, LONG_DISTANCE_TOKEN, LOCAL_URL and
// LOCAL_TOKEN first.
data Options {
  file: cli.File,        // CSV with the columns order, tracking and shipped
  stall_days: Days = 4,  // a parcel has stalled if it hasn't moved for more than N days
}

type Days = Int where it >= 1

Options is cli.Cli { file as "ORDERS" }

fn main() -> u8 {
  options = cli.read<Options>("parcels") catch e { return cli.report(e) }
  text = io.read_text(options.file.path()) catch e { return io.report(2, "parcels: {e}") }
  placed = orders.parse(text) catch e { return io.report(2, "parcels: {options.file}: {e}") }
  carriers = (Carriers {
    long_distance: long_distance.from_env(),
    local: local.from_env(),
  }) catch e {
    return io.report(2, "parcels: {e}")
  }

  // The lookup logs each failed call itself, with the numbers that it was about.
  answers = with Http = client.new_pool(quiet: true) {
    carriers.look_up(placed.flat_map(order => order.parcels))
  }

  // The clock is read last, so that a scan made during the lookup isn't in the future.
  now = Clock.now()
  accounts = account_for_all(placed, answers, now, 24h * options.stall_days)
  io.write_stdout(report.render(accounts, now)) catch e {
    return io.report(3, "parcels: the report was lost: {e}")
  }

  if accounts.all(account => account.is_complete()) { 0 } else { 1 }
}
