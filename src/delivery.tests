const three_koshari: List<Line> = [Line { item: "koshari", quantity: 3, unit_price: 4500 }]

fn koshari(count: Quantity) -> Counts { Map.of_pairs([("koshari", count)]) }

fn reconcile_counts(handed_over: Counts, picked_up: Counts, delivered: Counts) -> List<Tally> {
  reconcile(
    three_koshari,
    Ticket { is_closed: true, handed_over },
    Trip { is_closed: true, picked_up, delivered },
  )
}

test "items go missing at the restaurant or on the road" {
  expect reconcile_counts(koshari(3), koshari(3), koshari(3))[0].missing == 0
  expect reconcile_counts(koshari(2), koshari(2), koshari(2))[0].missing == 1
  expect reconcile_counts(koshari(3), koshari(3), koshari(1))[0].missing == 2
  expect reconcile_counts(Map(), koshari(0), Map())
    == [Tally { item: "koshari", unit_price: 4500, arrived: 0, missing: 3 }]
}

test "counts that can't all be true are a disagreement" {
  (handed_over, picked_up, delivered) = each((3, 2, 2), (2, 3, 3), (0, 0, 3), (2, 2, 3), (4, 4, 3))
  expect reconcile_counts(
    koshari(handed_over),
    koshari(picked_up),
    koshari(delivered),
  ) fails Concern.disagreement(_)
}

test "an item that nobody ordered is a disagreement, whoever reports it" {
  var counts = [koshari(3), koshari(3), koshari(3)]
  counts[each(0..3)]["pizza"] = 1
  expect reconcile_counts(counts[0], counts[1], counts[2]) fails Concern.disagreement(ItemHistory {
    item: "pizza",
    ordered: 0,
    ..,
  })
}

test "food that may still arrive isn't counted as missing" {
  is_ticket_closed = each(true, false)
  ticket = Ticket { is_closed: is_ticket_closed, handed_over: koshari(3) }
  trip = Trip { is_closed: not is_ticket_closed, picked_up: koshari(3), delivered: Map() }
  expect reconcile(three_koshari, ticket, trip) fails Concern.still_open
}

test "a bill can't have two lines for one item" {
  ticket = Ticket { is_closed: true, handed_over: koshari(3) }
  trip = Trip { is_closed: true, picked_up: koshari(3), delivered: koshari(3) }
  expect reconcile(three_koshari + three_koshari, ticket, trip) fails Concern.item_billed_twice(_)
}
