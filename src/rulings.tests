const orders: List<Id> = ["A1", "A2", "A3"]

fn items(counts: [(Text, Count)]) -> Missing { :items(Map.of_pairs(counts)) }

test "an order's lines together are its ruling" {
  ending = each("\n", "\r\n", "\r")
  lines = [
    "\u{feff}# Friday night",
    "A1 missing 1 x feteer",
    " \t",
    "A3 overcharged card-2",
    "  A1\tmissing  1000000 \t x\t طعمية,  2 x large #3 ",
    "\t## A2 missing nothing",
    "A2 missing everything",
    "A3 missing nothing\t",
    "A3 overcharged card-1",
  ]
  rulings = parse(lines.join(ending), orders)
  expect rulings["A1"]
    == Ruling { missing: items([("feteer", 1), ("طعمية,  2 x large #3", 1_000_000)]) }
  expect rulings["A2"] == Ruling { missing: :everything }
  expect rulings["A3"].missing == :nothing
  expect rulings["A3"].overcharged.keys().join(" ") == "card-2 card-1"
  expect parse("", orders).is_empty()
}

test "a line in any other form isn't a ruling, whichever order it's for" {
  order = each("A1", "B9")
  rest = each(
    "",
    "missing",
    "Missing everything",
    "missing everything else",
    "missing nothing # called twice",
    "missing feteer",
    "missing 1 feteer",
    "missing 1x feteer",
    "missing 1 xfeteer",
    "missing 1 X feteer",
    "missing 1 x ",
    "missing 0 x feteer",
    "missing 1000001 x feteer",
    "missing 99999999999999999999 x feteer",
    "missing +1 x feteer",
    "missing ١ x feteer",
    "missing\u{a0}everything",
    "missing \u{c}everything",
    "overcharged",
    "overcharged card-1 card-2",
    "overcharged card:1",
    "refund 50",
  )
  expect parse("A1 missing nothing\n{order} {rest}\n", orders) fails BadLine {
    number: 2,
    mistake: :malformed,
  }
}

test "a ruling for #A1 isn't taken for a comment" {
  expect parse("#A1 missing everything", orders) fails BadLine { number: 1, mistake: :malformed }
}

test "a ruling has to be for an order in the list" {
  expect parse("\n{each("A4", "a1")} missing nothing", orders) fails BadLine {
    number: 2,
    mistake: :unlisted,
  }
}

// Two lines clash if they're about the same thing, and `everything` and `nothing` are about every
// item.
table Sample   | words: Str           | kind: Str     | subject: Str {
  all_missing  | "missing everything" | "missing"     | ""
  none_missing | "missing nothing"    | "missing"     | ""
  one_tea      | "missing 1 x tea"    | "missing"     | "tea"
  two_teas     | "missing 2 x tea"    | "missing"     | "tea"
  one_ful      | "missing 1 x ful"    | "missing"     | "ful"
  payment_tea  | "overcharged tea"    | "overcharged" | "tea"
  payment_card | "overcharged card-1" | "overcharged" | "card-1"
}

fn clashes(a: Sample, b: Sample) -> Bool {
  a.kind == b.kind and (a.subject == b.subject or a.subject == "" or b.subject == "")
}

test "the file is refused at the first line that clashes with an earlier one for its order" (
  lines: List<(u8, Sample)>,
) {
  text = lines.map(((order, sample)) => "{orders[order % 3]} {sample.words}").join("\n")
  for at, (order, sample) in lines {
    if lines[..at].any(((other, earlier)) => other % 3 == order % 3 and clashes(earlier, sample)) {
      expect parse(text, orders) fails BadLine { number, mistake: :clash } and number == at + 1
      return
    }
  }

  expect parse(text, orders).size == Set.of(lines.map(((order, _)) => order % 3)).size
}
