// Runs that reach their --time-limit.
import server/scenarios {
  Behavior, CommandResult, PeerResponse, Peers, checkpoint, run_command, set_peer,
  set_peer_behavior, start_command, wait,
}
import ../concern { Service }
import ../fakes { FakeServices }
import ./harness {
  Trouble, add_orders, command, expect_repeats_were_checked, named_as_hanging, no_response,
  payment_calls, refunds_unknown, repaid_entry, set_refunds, total_mentioned, with_list,
}

with scenarios
with Peers = FakeServices {}

const out_of_time = "needs a person: the run reached its time limit before checking this order\n"

fn unreached_entry(order: Str) -> Text { "{order}: {out_of_time}{refunds_unknown}" }

test "a hanging service holds the account back only until the time limit, and a later run goes on" {
  with_list(add_orders(48), () => {
    set_peer("courier", :stall)
    since = checkpoint()
    start = Clock.now()
    run = run_command("{command} --time-limit 5s")
    expect run.exit_code == 1 and 30s <= Clock.now() - start < 32s
    expect since.outgoing_calls("POST").is_empty() and not run.stderr.contains("waiting")
    expect named_as_hanging(run.stderr) == "courier"

    var expected = ""
    for number in 1..=16 {
      expected.add("A{number}: needs a person: the courier {no_response}")
    }

    for number in 17..=48 { expected.add(unreached_entry("A{number}")) }
    expect run.stdout == "{expected}48 orders: 0 repaid, 0 fine, 48 needing a person\n"

    set_peer("courier", :ok)
    rerun = run_command(command)
    expect rerun.exit_code == 0
    expect rerun.stdout.ends_with("48 orders: 48 repaid, 0 fine, 0 needing a person\n")
    for number in 1..=48 { expect Peers.returned("A{number}") == [3200, 800] }
  })
}

test "a check that has begun sends all of its refunds, and no other begins" {
  with_list(add_orders(2), () => {
    set_refunds(:slow(2s))
    since = checkpoint()
    summary = "2 orders: 1 repaid, 0 fine, 1 needing a person\n"
    expect run_command("{command} --jobs 1 --time-limit 1s") == CommandResult {
      exit_code: 1,
      stdout: repaid_entry("A1") + unreached_entry("A2") + summary,
    }

    expect Peers.returned("A1") == [3200, 800]
    expect since.outgoing_calls("").all(call => not call.text.contains("A2"))
  })
}

test "a wait isn't cut short by the time limit, and doesn't count toward it" {
  with_list(add_orders(1), () => {
    Peers.next_errors["card-1"] = 0  // The connection is closed, with no response.
    since = checkpoint()
    start = Clock.now()
    run = run_command("{command} --wait 5s --time-limit 2s")
    expect run.exit_code == 0 and Clock.now() - start >= 5s
    expect run.stdout.starts_with(repaid_entry("A1")) and Peers.returned("A1") == [3200, 800]
    expect payment_calls(since) == "GET POST POST GET POST"
  })
}

test "the time of every round counts, and an order keeps the entry from its latest check" {
  with_list(add_orders(3), () => {
    // The first round takes 90s. In the second, A1 is repaid at 98s and A2 at 106s.
    set_peer("courier", :stall)
    process = start_command("{command} --jobs 1 --time-limit 102s")
    wait(100s)
    set_peer("courier", :slow(8s))
    expect process.wait_for_exit(10m) == 1 and process.stderr().count("waiting") == 1
    expect process.stdout()
      == repaid_entry("A1")
        + repaid_entry("A2")
        + "A3: needs a person: the courier {no_response}"
        + "3 orders: 2 repaid, 0 fine, 1 needing a person\n"
  })
}

test "a refund that's in doubt at the time limit is shown, and a later run waits for it" {
  with_list(add_orders(1), () => {
    set_peer("courier", :slow(2s))
    set_refunds(:late(29s))
    since = checkpoint()
    run = run_command("{command} --time-limit 1s")
    expect run.exit_code == 1 and not run.stderr.contains("waiting")
    expect total_mentioned(run.stdout) == 4000 and Peers.returned("A1") == [0, 0]

    expect run_command("{command} --time-limit 3s").exit_code == 0
    expect payment_calls(since) == "GET POST POST GET GET" and Peers.returned("A1") == [3200, 800]
  })
}

test "an order that an earlier run repaid isn't called repaid by a run that never reaches it" {
  with_list(add_orders(2), () => {
    expect run_command(command).exit_code == 0

    set_peer("courier", :slow(2s))
    run = run_command("{command} --jobs 1 --time-limit 1s")
    expect run.exit_code == 1 and run.stdout.starts_with(repaid_entry("A1") + unreached_entry("A2"))
  })
}

test "the time limit is 15 minutes by default" {
  with_list(add_orders(32), () => {
    set_peer("courier", :stall)  // Each check takes a little over 30s.
    process = start_command("{command} --jobs 1")
    expect process.wait_for_exit(1h) == 1 and process.stdout().count(out_of_time) == 2
  })
}

// One run under a time limit, and how the services behave during it.
data Stint { seconds: u8, jobs: u8, lookup: Lookup, trouble: Trouble }
type Stints = List<Stint> where it.size <= 3

table Lookup | response: PeerResponse {
  quick      | :ok
  slow       | :slow(7s)
  hanging    | :stall
}

test "wherever the time limit falls, no refund is repeated early, and the account is true" (
  stints: Stints,
) {
  set_time_limit(120s)
  with_list(add_orders(3), () => {
    whole_story = checkpoint()
    for stint in stints {
      set_peer("courier", stint.lookup.response, optional: true)
      for order in ["A1", "A3"] {
        behavior = Behavior { path: "/orders/{order}/refunds", response: stint.trouble.response }
        set_peer_behavior("payment", behavior, optional: true)
      }

      since = checkpoint()
      options = "--time-limit {stint.seconds % 64 + 1}s --jobs {stint.jobs % 3 + 1}"
      process = start_command("{command} {options}")
      code = process.wait_for_exit(1h)
      account = process.stdout()
      expect code == if account.contains("needs a person") { 1 } else { 0 }
      for order in ["A1", "A2", "A3"] {
        was_checked = since.outgoing_calls("").any(call => call.text.contains(order))
        expect account.contains(unreached_entry(order)) == not was_checked
        if account.contains("{order}: repaid") { expect Peers.returned(order) == [3200, 800] }
      }
    }

    for service in Service.all { set_peer(service.name, :ok) }
    expect run_command(command).exit_code == 0
    wait(5m)  // Any request that's still on its way lands in this time.
    for order in ["A1", "A2", "A3"] {
      expect Peers.returned(order) == [3200, 800]
      expect_repeats_were_checked(whole_story, order)
    }
  })
}
