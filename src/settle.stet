// Checks every order in the list, and goes back to those that are still in doubt.
import tasks
import ./account { Entry, Findings }
import ./checks { Run }
import ./records { Id }

const rounds_that_repeat = 2

// `wait` is longer than the payment service can take to act on a request and list the result.
// `deadline` is when the run would reach its time limit if it never waited.
pub data Pace { jobs: Int, wait: Duration, deadline: MonotonicTime }

// Works in rounds. The first checks every order, and each later one waits and then checks those
// that are still in doubt. By then any earlier request, even one from a run that was killed, has
// either shown up in the payment service's records or never will. The last round repeats nothing,
// and finds out what became of the last attempts.
//
// The time limit only stops a check or a wait from starting. Canceling a check would leave an order
// partly refunded, and a shorter wait could get a refund paid twice.
pub fn settle_all(run: Run, orders: [Id], pace: Pace) -> List<Entry> {
  claim result.size == orders.size and every at, entry in result { entry.order == orders[at] }
  claim every entry in result {
    (entry.outcome is :needs_person(:not_reached) and entry.findings.payments is none)
      or any Run.check returned checked { checked == entry }
  }

  // Whatever the time limit, a check that may repeat a refund comes after a whole wait.
  claim before Run.check(may_repeat: may_repeat) {
    if may_repeat { last pause(length) returned some(_) and length == pace.wait }
  }

  claim before checks.Run.make_good(used) { used.round_up == run.round_up }

  var deadline = pace.deadline
  var entries = tasks.map(orders, max_tasks: pace.jobs, order => {
    if has_passed(deadline) { return not_reached(order) }
    run.check(order, may_repeat: false)
  })

  for round in 0..rounds_that_repeat + 1 {
    invariant entries.size == orders.size
      and every at, entry in entries { entry.order == orders[at] }

    in_doubt = entries.count(entry => is_in_doubt(entry))
    if in_doubt == 0 or has_passed(deadline) { break }

    Log.line("makegood: waiting {pace.wait} to check {in_doubt} of the orders again")
    waited = pause(pace.wait) else break
    deadline += waited

    may_repeat = round < rounds_that_repeat
    entries = tasks.map(entries, max_tasks: pace.jobs, entry => {
      if is_in_doubt(entry) and not has_passed(deadline) {
        run.check(entry.order, may_repeat)
      } else {
        entry
      }
    })
  }

  entries
}

// Returns how long it really took, or none if it was cut short.
fn pause(length: Duration) -> Duration? {
  start = Clock.monotonic()
  if tasks.sleep(length) is :woke { Clock.monotonic() - start } else { none }
}

fn has_passed(deadline: MonotonicTime) -> Bool { Clock.monotonic() >= deadline }

fn not_reached(order: Id) -> Entry {
  Entry { order, outcome: :needs_person(:not_reached), findings: Findings {} }
}

fn is_in_doubt(entry: Entry) -> Bool {
  entry.holdup()
    is some(:no_answer(_, _) | :refund_unconfirmed | :refund_pending | :refund_vanished)
}
