// Reads the file in which a person states the facts that an order's records leave open.
import ./input_lines
import ./records { Id }

pub type Count = Int where 1 <= it <= 1_000_000

// Whatever `items` leaves out arrived.
pub type Missing = everything | nothing | items(Map<Text, Count>)

// All the lines for one order. The payments in `overcharged` are in the order of their lines.
pub data Ruling { missing: Missing? = none, overcharged: Set<Id> = Set() }

pub type Rulings = Map<Id, Ruling>

// An order with no lines has a ruling that says nothing.
pub fn ruling_on(order: Id, rulings: Rulings) -> Ruling {
  claim if rulings.get(order) is some(given) {
    identical(result, given)
  } else {
    result.missing is none and result.overcharged.is_empty()
  }

  rulings.get(order) else Ruling {}
}

pub table Mistake | message: LogLine {
  malformed       | "isn't a ruling"
  unlisted        | "is for an order that isn't in the list"
  clash           | "clashes with an earlier line"
}

pub data BadLine { number: Int, mistake: Mistake }

pub BadLine is Shown {
  fn text(self) -> LogLine { "line {@number} of the rulings {@mistake.message}" }
}

// What one line says about its order.
type Fact = everything | nothing | item(Text, Count) | overcharged(Id)

// Fails at the first bad line.
pub fn parse(text: Str, orders: [Id]) -> Rulings {
  listed = Set.of(orders)
  var rulings = Rulings()
  for line in input_lines.content_of(text) {
    number = line.number
    (order, fact) = parse_line(line.text) else fail BadLine { number, mistake: :malformed }
    if not listed.has(order) { fail BadLine { number, mistake: :unlisted } }

    edit ruling = rulings.get_or_insert(order, Ruling {})
    if not ruling.add(fact) { fail BadLine { number, mistake: :clash } }
  }

  rulings
}

fn parse_line(line: Str) -> (Id, Fact)? {
  (order, after_order) = first_word(line)
  fact: Fact = match first_word(after_order) {
    ("missing", "everything") => :everything
    ("missing", "nothing") => :nothing
    ("missing", rest) => try parse_item(rest)
    ("overcharged", payment) => :overcharged(try Id.of(payment))
    else => return none
  }

  (try Id.of(order), fact)
}

// Reads "2 x koshari, large". The spaces inside an item's name are kept as they are.
fn parse_item(text: Str) -> Fact? {
  (digits, after_count) = first_word(text)
  (times, item) = first_word(after_count)
  if times != "x" or item.is_empty() { return none }

  :item(item, try Count.of(try digits.parse_digits(10)))
}

const separators = ascii_set(" \t")

// Returns the first word, and the rest of the text from the second on.
fn first_word(text: Str) -> (Str, Str) {
  end = text.find_in(separators) else text.size
  (text[..end], text[text.bytes.skip(end, separators)..])
}

// Returns false if the fact clashes with one that the ruling already has.
fn Ruling.add(edit self, fact: Fact) -> Bool {
  match fact {
    :overcharged(payment) => @overcharged.add(payment)
    :everything => replace(edit @missing, :everything) is none
    :nothing => replace(edit @missing, :nothing) is none
    :item(item, count) => {
      if @missing is none { @missing = :items(Map()) }
      some(:items(counts)) = edit @missing else return false
      if counts.has(item) { return false }

      counts[item] = count
      true
    }
  }
}
