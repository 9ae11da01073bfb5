// Compares what the sources say about a delivery, to find out which items arrived.
import ./concern { Concern, ItemHistory, Service }
import ./money { Piasters }
import ./records { Counts, Line, Quantity, Ticket, Trip }
import ./rulings { Missing }

// What the restaurant and the courier answered. One's counts are no use without the other's.
pub type Sources = both(Ticket, Trip) | no_record(Service)

// A line of the bill, with how many of its items reached the customer and how many didn't.
pub data Tally { item: Text, unit_price: Piasters, arrived: Quantity, missing: Quantity }

// The restaurant and the courier give the same count at the handover, nothing appears along the
// way, and none of them speaks of an item that wasn't ordered.
pub spec fn sources_agree(lines: [Line], ticket: Ticket, trip: Trip) -> Bool {
  (every line in lines {
    (ticket.handed_over.get(line.item) else 0) == (trip.picked_up.get(line.item) else 0)
      and (trip.delivered.get(line.item) else 0) <= (trip.picked_up.get(line.item) else 0)
      and (trip.picked_up.get(line.item) else 0) <= line.quantity
  })
    and all_ordered(ticket.handed_over, lines)
    and all_ordered(trip.picked_up, lines)
    and all_ordered(trip.delivered, lines)
}

// Both sources have a record of the order and have closed it, and they agree.
pub spec fn is_agreed(lines: [Line], sources: Sources) -> Bool {
  sources is :both(ticket, trip)
    and ticket.is_closed
    and trip.is_closed
    and sources_agree(lines, ticket, trip)
}

pub spec fn delivered(line: Line, sources: Sources) -> Int {
  if sources is :both(_, trip) { trip.delivered.get(line.item) else 0 } else { 0 }
}

pub spec fn ruled_missing(line: Line, ruled: Missing) -> Int {
  if ruled is :everything { return line.quantity }
  if ruled is :items(counts) and counts.get(line.item) is some(count) { count } else { 0 }
}

spec fn all_ordered(counts: Counts, lines: [Line]) -> Bool {
  every item, count in counts {
    count == 0 or any line in lines { line.item == item }
  }
}

// Returns a tally for each line, or fails with a Concern if the sources can't settle the matter.
pub fn reconcile(lines: [Line], ticket: Ticket, trip: Trip) -> List<Tally> {
  claim if succeeds {
    ticket.is_closed and trip.is_closed and sources_agree(lines, ticket, trip)
  }

  claim if succeeds {
    result.size == lines.size and every i, tally in result {
      tally.item == lines[i].item
        and tally.unit_price == lines[i].unit_price
        and tally.arrived == (trip.delivered.get(lines[i].item) else 0)
        and tally.arrived + tally.missing == lines[i].quantity
    }
  }

  // Sources that agree are never reported as disagreeing.
  claim if sources_agree(lines, ticket, trip) { never fails Concern.disagreement(_) }

  if not ticket.is_closed or not trip.is_closed { fail Concern.still_open }

  billed = billed_items(lines)
  unbilled = unbilled_item(ticket.handed_over, billed)
    else unbilled_item(trip.picked_up, billed)
    else unbilled_item(trip.delivered, billed)
  if unbilled is some(item) { fail Concern.disagreement(history_of(item, 0, ticket, trip)) }

  var tallies = List<Tally>()
  for line in lines {
    history = history_of(line.item, line.quantity, ticket, trip)
    if not is_consistent(history) { fail Concern.disagreement(history) }

    tallies.push(Tally {
      item: line.item,
      unit_price: line.unit_price,
      arrived: history.delivered,
      missing: line.quantity - history.delivered,
    })
  }

  tallies
}

// Returns a tally for each line by a person's word, or fails if that doesn't fit the bill.
pub fn as_ruled(lines: [Line], ruled: Missing) -> List<Tally> {
  claim if succeeds {
    result.size == lines.size and every i, tally in result {
      tally.item == lines[i].item
        and tally.unit_price == lines[i].unit_price
        and tally.missing == ruled_missing(lines[i], ruled)
        and tally.arrived + tally.missing == lines[i].quantity
    }
  }

  billed = billed_items(lines)
  if ruled is :items(counts) {
    for item, _ in counts {
      if not billed.has(item) { fail Concern.ruling_misfit(:unbilled_item(item)) }
    }
  }

  var tallies = List<Tally>()
  for line in lines {
    missing: Quantity = match ruled {
      :everything => line.quantity
      :nothing => 0
      :items(counts) => counts.get(line.item) else 0
    }

    if missing > line.quantity {
      fail Concern.ruling_misfit(:more_than_billed(line.item, line.quantity))
    }

    arrived = line.quantity - missing
    tallies.push(Tally { item: line.item, unit_price: line.unit_price, arrived, missing })
  }

  tallies
}

// The other sources count by item, so they couldn't say which of two lines for it had arrived.
fn billed_items(lines: [Line]) -> Set<Text> {
  claim if succeeds {
    every item in result {
      any line in lines { line.item == item }
    }
  }

  claim if succeeds {
    every line in lines { result.has(line.item) }
  }

  var items = Set<Text>()
  for line in lines {
    if not items.add(line.item) { fail Concern.item_billed_twice(line.item) }
  }

  items
}

fn unbilled_item(counts: Counts, billed: Set<Text>) -> Text? {
  claim if result is none {
    every item, count in counts { count == 0 or billed.has(item) }
  }

  claim if result is not none {
    any item, count in counts { count > 0 and not billed.has(item) }
  }

  for item, count in counts {
    if count > 0 and not billed.has(item) { return item }
  }

  none
}

pub fn history_of(item: Str, ordered: Quantity, ticket: Ticket, trip: Trip) -> ItemHistory {
  ItemHistory {
    item,
    ordered,
    handed_over: ticket.handed_over.get(item) else 0,
    picked_up: trip.picked_up.get(item) else 0,
    delivered: trip.delivered.get(item) else 0,
  }
}

fn is_consistent(history: ItemHistory) -> Bool {
  history.handed_over == history.picked_up
    and history.delivered <= history.picked_up <= history.ordered
}
