// The command line, and the mistakes that stop a run from starting. The tests of whole runs are in
// end_to_end/.
import server/scenarios { CommandResult, Peers, checkpoint, run_command, start_command, write_file }
import ./end_to_end/harness { add_orders, command, rounding, with_list }
import ./fakes { FakeServices }
import ./samples { card_dinner }

with scenarios
with Peers = FakeServices {}

test "a list with a mistake stops the run before any call" {
  with_list("A1\nnot an id\n", () => {
    since = checkpoint()
    expect run_command(command) == CommandResult {
      exit_code: 2,
      stderr: "makegood: line 2 of the list isn't an order's id\n",
    }

    expect run_command("no-{command}").exit_code == 2
    expect since.outgoing_calls("GET").is_empty()
  })
}

const leave_out_the_hash =
  "isn't an order's id: leave out the #, or put a space after it for a comment\n"

test "an id that's written with a # stops the run, and isn't taken for a comment" {
  for id in ["10431", "10432", "10433"] { Peers.add(id, card_dinner()) }
  with_list("10431\n#10432\n10433\n", () => {
    since = checkpoint()
    expect run_command(command)
      == CommandResult { exit_code: 2, stderr: "makegood: line 2 of the list {leave_out_the_hash}" }
    expect since.outgoing_calls("").is_empty()
  })
}

test "a bad line is reported even where the services' settings aren't set" {
  (list, number) = each(
    ("10431\n#10432\n10433\n", 2),
    ("#10432 late, called twice\n10433\n", 1),
    ("# Zamalek\r\n#\r\n## Friday night\r\n#\t10429\r\n# 10430\r\n10431\r\n  #10432\r\n", 7),
    ("10431\n\n#١٠٤٣٢\n", 3),
  )
  scenarios.run(main, autostart: false, files: [("orders", list)], () => {
    stderr = "makegood: line {number} of the list {leave_out_the_hash}"
    expect run_command(command) == CommandResult { exit_code: 2, stderr }
  })
}

test "a bad ruling is reported even where the services' settings aren't set" {
  (list, stated, complaint) = each(
    (
      "A1\nA2\nA3\n",
      "# Friday night\r\nA1 missing 1 x feteer\r\n\r\n  A1\tmissing  2 x طعمية, large \r\n"
        + "A2 missing everything\r\nA3 missing nothing\r\nA3 overcharged card-2\r\n"
        + "A3 overcharged cash-1\r\nA1 missing 0 x koshari\r\n",
      "line 9 of the rulings isn't a ruling",
    ),
    (
      "A1\n# A2\n",
      "A1 missing nothing\nA2 missing everything\nA1 refund 50\n",
      "line 2 of the rulings is for an order that isn't in the list",
    ),
    (
      "A1\nA2\nA3\n",
      "A1 missing 1 x feteer\nA2 missing 1 x feteer\nA1 overcharged card-1\nA1 missing everything\n",
      "line 4 of the rulings clashes with an earlier line",
    ),
    (
      "A1\nA2\nA3\n",
      "A1 overcharged card-2\nA2 overcharged card-2\nA1 missing 1 x koshari\n"
        + "A1 missing 1 x feteer\nA1 missing 1 x koshari\n",
      "line 5 of the rulings clashes with an earlier line",
    ),
    ("A1\nnot an id\n", "not a ruling\n", "line 2 of the list isn't an order's id"),
  )
  scenarios.run(main, autostart: false, files: [("orders", list), ("rulings", stated)], () => {
    expect run_command("{command} --rulings rulings")
      == CommandResult { exit_code: 2, stderr: "makegood: {complaint}\n" }
  })
}

test "blank lines and comments count toward a bad line's number, in either file" {
  (list, stated, complaint) = each(
    (
      "\u{feff}# Zamalek\r{"A".repeat(64)}\r\r\t# Dokki\r{"B".repeat(65)}\r",
      "",
      "line 5 of the list isn't an order's id",
    ),
    (
      "A1\nA2\n",
      "\u{feff}##\rA1 missing 1000000 x feteer\r \t\r\t# A2 missing nothing\r"
        + "#A2 missing everything\r",
      "line 5 of the rulings isn't a ruling",
    ),
  )
  scenarios.run(main, autostart: false, files: [("orders", list), ("rulings", stated)], () => {
    expect run_command("{command} --rulings rulings")
      == CommandResult { exit_code: 2, stderr: "makegood: {complaint}\n" }
  })
}

test "missing rulings are reported after a mistake in the list, and before a missing setting" {
  (list, complaint) = each(
    ("A1\n", `"absent.txt": no such file or folder`),
    ("A1\n\nA1, A2\n", "line 3 of the list isn't an order's id"),
  )
  scenarios.run(main, autostart: false, files: [("orders", list)], () => {
    expect run_command("{command} --rulings absent.txt")
      == CommandResult { exit_code: 2, stderr: "makegood: {complaint}\n" }
  })
}

test "rulings that can't be read stop the run before any call" {
  with_list(add_orders(1), () => {
    write_file("folder/file", "")
    write_file("not-utf8", [u8(0xff), 0xfe])
    file = each("absent", "folder", "not-utf8")
    since = checkpoint()
    run = run_command("{command} --rulings {file}")
    expect run.exit_code == 2 and run.stdout == "" and run.stderr.contains(file)
    expect since.outgoing_calls("").is_empty()
  })
}

test "--round-up takes no value, and hides no other mistake" {
  (list, arguments, complaint) = each(
    ("A1\n#10432\n", rounding, "line 2 of the list isn't an order's id"),
    ("A1\n", "--round-up {command} --rulings rulings", "line 2 of the rulings isn't a ruling"),
    ("A1\n", "{rounding} 5", "too many arguments"),
    ("A1\n", "{rounding} --jobs 0", "--jobs must be at least 1"),
  )
  stated = "A1 missing 1 x feteer\nA1 round up\n"
  scenarios.run(main, autostart: false, files: [("orders", list), ("rulings", stated)], () => {
    run = run_command(arguments)
    expect run.exit_code == 2 and run.stdout == "" and run.stderr.contains(complaint)
  })
}

test "an option that takes a value is refused if it's given twice, but --round-up isn't" {
  (arguments, complaint) = each(
    ("{command} --rulings kitchen --rulings couriers", "--rulings was given twice"),
    ("--rulings=kitchen {rounding} --rulings kitchen", "--rulings was given twice"),
    ("{command} --wait 45s --wait 1s", "--wait was given twice"),
    ("{command} --jobs 2 --jobs=2", "--jobs was given twice"),
    ("--time-limit 1m {command} --time-limit 1m", "--time-limit was given twice"),
    (
      "{rounding} --rulings clashing --jobs 2 --wait 1m --time-limit 1m --round-up",
      "line 2 of the rulings clashes with an earlier line",
    ),
  )
  with_list(add_orders(1), () => {
    write_file("kitchen", "A1 missing 1 x feteer\n")
    write_file("couriers", "A1 missing 1 x koshari\n")
    write_file("clashing", "A1 missing 1 x feteer\nA1 missing 1 x feteer\n")
    since = checkpoint()
    run = run_command(arguments)
    expect run.exit_code == 2 and run.stdout == "" and run.stderr.contains(complaint)
    expect since.outgoing_calls("").is_empty()
  })
}

test "a run can't have no time" {
  scenarios.run(main, autostart: false, files: [("orders", "10431\n")], () => {
    run = run_command("{command} --time-limit 0s")
    expect run.exit_code == 2 and run.stdout == "" and run.stderr.contains("more than 0s")
  })
}

test "a run can't have no wait, or no jobs" {
  with_list("A1\n", () => {
    since = checkpoint()
    expect run_command("{command} {each("--wait 0s", "--jobs 0")}").exit_code == 2
    expect since.outgoing_calls("").is_empty()
  })
}

test "an account that can't be printed has its own exit code" {
  with_list("", () => {
    process = start_command(command)
    process.close_output()
    expect process.wait_for_exit(1m) == 3
  })
}
