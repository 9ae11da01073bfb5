// makegood ORDERS JOURNAL
//
// Settles a list of orders that an outage may have disrupted, and prints an account of them.
import cli
import io
import ./account
import ./checks
import ./journal
import ./order_list
import ./records { Id }
import ./rulings
import ./services
import ./settle

// Refunds what customers lost on the orders listed in ORDERS, one id to a line. JOURNAL is a folder
// for its record of refunds, so name the same one in every run. Set RESTAURANT_URL, COURIER_URL and
// PAYMENT_URL, and RESTAURANT_TOKEN, COURIER_TOKEN and PAYMENT_TOKEN.
data Options {
  orders: cli.File,
  journal: cli.File,
  rulings: cli.File?,  // what a person has ruled was missing or overcharged, one fact to a line
  round_up: Bool,  // round each order's loss up to a whole pound, but never past what was paid
  jobs: Jobs = 16,  // work on this many orders at once
  wait: Wait = 45s,  // how long an uncertain refund is given to show up, before it's repeated
  time_limit: TimeLimit = 15m,  // start no check or wait after this long, not counting the waits
}

Options is cli.Cli {
  orders as "ORDERS", journal as "JOURNAL", rulings as "--rulings FILE"
}

type Jobs = Int where it >= 1
type Wait = Duration where it > 0s
type TimeLimit = Duration where it > 0s

// `make_good` requests every refund and saves every record, so its claims cover them all.
claim never uses services.Services.refund except [checks.Run.make_good]
claim never uses journal.Journal.save except [checks.Run.make_good]

claim never uses network except [
  services.from_env,
  services.Services.gather,
  services.Services.refund,
]

claim never uses files except [files.read, journal.open, journal.Journal.save]

const all_settled: u8 = 0
const person_needed: u8 = 1
const could_not_start: u8 = 2
const account_lost: u8 = 3

fn main() -> u8 {
  started = Clock.monotonic()
  options = cli.read<Options>("makegood", reject_repeats: true) catch e { return cli.report(e) }
  (orders, run) = start_up(options) catch e { return io.report(could_not_start, "makegood: {e}") }
  pace = settle.Pace {
    jobs: options.jobs,
    wait: options.wait,
    deadline: started + options.time_limit,
  }

  entries = settle.settle_all(run, orders, pace)
  io.write_stdout(account.render(entries)) catch e {
    return io.report(account_lost, "makegood: can't print the account, so run this again: {e}")
  }

  if entries.any(entry => entry.outcome is :needs_person(_)) { person_needed } else { all_settled }
}

// Fails at the first thing that's wrong, before any service is called.
fn start_up(options: Options) -> (List<Id>, checks.Run) {
  orders = order_list.parse(io.read_text(options.orders.path()))
  stated = if options.rulings is some(file) { io.read_text(file.path()) } else { "" }
  ruled = rulings.parse(stated, orders)
  apis = services.from_env()
  log = journal.open(options.journal.path())
  (orders, checks.Run { apis, log, rulings: ruled, round_up: options.round_up })
}
