// Kills, power cuts, a bad disk, lost calls and two runs at once.
import tasks
import server/scenarios { CommandResult, Peers, run_command, set_peer, start_command, wait }
import ../fakes { FakeServices }
import ../samples { card_dinner, short_dinner, undelivered_dinner }
import ./harness { command, with_list }

with scenarios
with Peers = FakeServices {}

fn add_evening() {
  Peers.add("A1", short_dinner())
  Peers.add("A2", undelivered_dinner())
  var disputed = card_dinner()
  disputed.trip.picked_up["feteer"] = 1
  Peers.add("A3", disputed)
}

// The fake checks each refund as it's made. This checks that a run with no faults finishes the job.
fn expect_evening_settles() {
  run = run_command(command)
  expect run.exit_code == 1
  expect run.stdout.ends_with("3 orders: 2 repaid, 0 fine, 1 needing a person\n")

  wait(5m)  // Any request that's still on its way lands in this time.
  expect Peers.returned("A1") == [2400, 1200, 400]
  expect Peers.returned("A2") == [13_500]
  expect Peers.returned("A3") == [0]
}

test "through kills, power cuts, a bad disk and lost calls, each loss is repaid once" {
  add_evening()
  with_list("A1\nA2\nA3\n", () => {
    _ = simulate(() => run_command(command))
    expect_evening_settles()
  })
}

test "with a flaky payment service, an order is only called repaid if it was" {
  add_evening()
  with_list("A1\nA2\nA3\n", () => {
    set_peer("payment", :flaky(40))
    run = simulate(only: [], () => run_command(command))
    if run.stdout.contains("A1: repaid") { expect Peers.returned("A1") == [2400, 1200, 400] }
    if run.stdout.contains("A2: repaid") { expect Peers.returned("A2") == [13_500] }

    set_peer("payment", :ok)
    expect_evening_settles()
  })
}

test "when the time limit stops a run, along with any other fault, each loss is repaid once" {
  add_evening()
  with_list("A1\nA2\nA3\n", () => {
    set_peer("courier", :slow(2s))
    _ = simulate(() => run_command("{command} --jobs 1 --time-limit 3s"))
    expect_evening_settles()
  })
}

test "two people can start the same list at once" {
  add_evening()
  with_list("A1\nA2\nA3\n", () => {
    set_peer("payment", :flaky(30))
    _ = simulate(only: [], () => tasks.map_index(2, _ => run_command(command)))

    set_peer("payment", :ok)
    expect_evening_settles()
  })
}

test "a second run is refused while the first has the journal" {
  Peers.add("A1", card_dinner())
  with_list("A1\n", () => {
    set_peer("courier", :slow(5s))
    first = start_command(command)
    wait(1s)
    expect run_command(command)
      == CommandResult { exit_code: 2, stderr: "makegood: another run has the journal\n" }
    expect first.wait_for_exit(1m) == 0
  })
}
