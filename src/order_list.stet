// Reads the support lead's list of orders.
import ./records { Id }

pub data BadLine { number: Int, begins_with_hash: Bool }

pub fn BadLine.describe(self) -> Text {
  advice = if @begins_with_hash {
    ": leave out the #, or put a space after it for a comment"
  } else {
    ""
  }

  "line {@number} of the list isn't an order's id{advice}"
}

// Each line has one id, or is blank, or is a comment. An order that's listed twice counts once, so
// that two tasks never refund it at the same time.
pub fn parse(text: Str) -> List<Id> {
  claim if succeeds {
    every i in 0..result.size {
      every j in 0..i { result[i] != result[j] }
    }
  }

  // No line is passed over unless it's blank or a comment.
  claim if succeeds {
    every line in split_lines(text) {
      line.trim().is_empty()
        or is_comment(line.trim_start())
        or any order in result { order == line.trim() }
    }
  }

  var orders = Set<Id>()
  for index, line in split_lines(text) {
    id = line.trim()
    if id.is_empty() or has_comment_mark(line.trim_start()) { continue }
    orders.add(Id.of(id)
      else fail BadLine { number: index + 1, begins_with_hash: id.starts_with("#") })
  }

  orders.keys()
}

// A # alone isn't enough, since order numbers are often written as #10432.
pub fn has_comment_mark(line: Str) -> Bool {
  claim result == is_comment(line)

  hashes = line.bytes.skip(0, "#")
  hashes > 0 and line.get(hashes) is none | some(' ' | '\t')
}

// It begins with one or more #, and then has a space or a tab, or ends.
spec fn is_comment(line: Str) -> Bool {
  any hashes in 1..=line.size {
    (every at in 0..hashes { line[at] == '#' })
      and (hashes == line.size or line[hashes] is ' ' | '\t')
  }
}

// `lines` doesn't split at a bare CR, which would let a comment run on over the ids after it.
pub fn split_lines(text: Str) -> List<Text> {
  text.replace("\r\n", "\n").replace("\r", "\n").lines().map(line => copy line)
}

test "blank lines, comments and repeats are skipped" {
  expect parse("\u{feff}# Zamalek\r\nB-2\r\n\r\n  A_1 \nB-2").join(" ") == "B-2 A_1"
  expect parse("").is_empty()
}

test "a line that isn't an id is refused" {
  bad = each("A 2", "../A2", "A:2", "طلب", "A".repeat(65))
  ending = each("\n", "\r\n", "\r")
  expect parse("A1{ending}{bad}{ending}") fails BadLine { number: 2, begins_with_hash: false }
}

test "a comment is one or more #, and then a space, a tab or the end of the line" {
  indent = each("", "  ", "\t")
  comment = each("#", "###", "# 10432", "#\t10432", "## Friday night", "# #10432")
  expect parse("{indent}{comment}\nA1\n{indent}{comment}").join(" ") == "A1"
}

test "any other line that begins with # is refused" {
  indent = each("", "  ", "\t")
  bad = each("#10432", "##10432", "#Zamalek", "#-- Friday", "#\u{a0}10432", "#\u{c}")
  expect parse("A1\n{indent}{bad}\n") fails BadLine { number: 2, begins_with_hash: true }
}

test "a comment doesn't swallow the list in a file whose lines end in CR" {
  expect parse("# Zamalek\rA1\rA2\r").join(" ") == "A1 A2"
}

type SampleLine = order(u8) | comment | blank

test "every order is read once, in its place, however the lines end" (
  lines: List<(SampleLine, u8)>,
) {
  endings = ["\n", "\r\n", "\r"]
  var text = "", expected = List<Text>()
  for (line, ending) in lines {
    match line {
      :order(number) => {
        text.add("A{number % 8}")
        expected.push_unique("A{number % 8}")
      }
      :comment => text.add("# A9")
      :blank => text.add(" ")
    }

    text.add(endings[ending % 3])
  }

  expect parse(text).join(" ") == expected.join(" ")
}
