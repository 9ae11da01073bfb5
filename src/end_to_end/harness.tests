// The tests in this folder run the real main against fake services, on a simulated disk, network
// and clock. These are the helpers that they share.
import server/scenarios {
  Behavior, Checkpoint, CommandResult, PeerResponse, Peers, peer_address, run_command,
  set_peer_behavior, write_file,
}
import ../fakes { FakeServices }
import ../main
import ../records { Refund }
import ../samples { readme_dinner }

with scenarios
with Peers = FakeServices {}

// ## Running the command

pub const command = "orders journal"
pub const rounding = "orders journal --round-up"

// Runs a test's commands on a machine where the file `orders` has this list.
pub fn with_list(list: Str, scene: fn()) {
  variables: [Str] = [
    "RESTAURANT_URL={peer_address("restaurant")}",
    "RESTAURANT_TOKEN=placeholder-restaurant",
    "COURIER_URL={peer_address("courier")}",
    "COURIER_TOKEN=placeholder-courier",
    "PAYMENT_URL={peer_address("payment")}",
    "PAYMENT_TOKEN=placeholder-payment",
  ]
  scenarios.run(main.main, autostart: false, settings: variables, files: [("orders", list)], scene)
}

pub fn run_with(rulings: Str) -> CommandResult {
  write_file("rulings", rulings)
  run_command("{command} --rulings rulings")
}

// ## Setting up the services

// Adds copies of README.md's order, from A1 up, and returns their list.
pub fn add_orders(count: Int) -> Text {
  var list = ""
  for number in 1..=count {
    Peers.add("A{number}", readme_dinner())
    list.add("A{number}\n")
  }

  list
}

pub fn refund_card_by_hand(amount: Int) {
  Peers.add("A1", Peers.orders["A1"].with_refund(Refund { key: none, amount, status: :done }))
}

// Sets how the payment service treats a request to refund A1.
pub fn set_refunds(response: PeerResponse) {
  set_peer_behavior("payment", Behavior { path: "/orders/A1/refunds", response })
}

// What becomes of a request for a refund, in a drawn run.
pub table Trouble | response: PeerResponse {
  untroubled      | :ok
  lost            | :drop
  late            | :late(29s)
  unanswered      | :slow(20s)
}

// ## Reading the calls that were made

// Returns the methods of the calls to the payment service, in order.
pub fn payment_calls(since: Checkpoint) -> Text {
  calls = since.outgoing_calls("").filter(call => call.peer == "payment")
  calls.map(call => copy call.text.cut(' ').0).join(" ")
}

// Each repeat of a refund followed a check that was made a whole wait after its last attempt.
pub fn expect_repeats_were_checked(since: Checkpoint, order: Str, pause: Duration = 45s) {
  var checked_at = 0, attempted_at = Map<Text, Int>()
  for call in since.outgoing_calls("").filter(call => call.text.contains("/orders/{order}")) {
    if call.text.starts_with("GET") {
      checked_at = call.at
    } else {
      key = call.header("idempotency-key")
      if attempted_at.get(key) is some(earlier) { expect checked_at - earlier >= pause.ms() }
      attempted_at[key] = call.at
    }
  }
}

// ## Reading what was printed

// Returns the entry in an account of one order.
pub fn entry_in(run: CommandResult) -> Text {
  lines = run.stdout.lines()
  expect lines.last()?.starts_with("1 order: ") == true
  lines[..lines.size - 1].join("\n")
}

pub fn repaid_entry(order: Str) -> Text {
  """
    {order}: repaid
      lost 40.00 EGP, for 1 x feteer
      returned 32.00 EGP to the card (card-1)
      returned 8.00 EGP to the voucher (voucher-1)

    """
}

// Adds up the lines for money that has gone back, or may have.
pub fn total_mentioned(account: Str) -> Int {
  account.lines().sum(line => {
    ["returned" | "pending" | "unconfirmed", pounds, ..] = line.words().list() else return 0
    pounds.replace(".", "").to_int() else panic("an amount follows the status")
  })
}

// Returns the services that standard error says aren't responding, as often as it says so.
pub fn named_as_hanging(stderr: Str) -> Text {
  lines = stderr.lines().filter_map(line => line.strip_suffix(" service isn't responding"))
  lines.filter_map(line => line.strip_prefix("makegood: the ")).join(" ")
}

pub const vanished = "A1: needs a person: the payment service no longer lists a refund"
pub const records_changed = "A1: needs a person: the records have changed since refunds began\n"
pub const refunds_unknown = "  refunds unknown: look them up before refunding by hand\n"
pub const no_response = "service gave no usable answer: no response in time\n"
