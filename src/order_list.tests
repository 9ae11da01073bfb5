test "blank lines, comments and repeats are skipped" {
  expect parse("\u{feff}# Zamalek\r\nB-2\r\n\r\n  A_1 \nB-2").join(" ") == "B-2 A_1"
  expect parse("").is_empty()
}

test "a line that isn't an id is refused" {
  bad = each("A 2", "../A2", "A:2", "طلب", "A".repeat(65))
  ending = each("\n", "\r\n", "\r")
  expect parse("A1{ending}{bad}{ending}") fails BadLine { number: 2, begins_with_hash: false }
}

test "a comment is one or more #, and then a space, a tab or the end of the line" {
  indent = each("", "  ", "\t")
  comment = each("#", "###", "# 10432", "#\t10432", "## Friday night", "# #10432")
  expect parse("{indent}{comment}\nA1\n{indent}{comment}").join(" ") == "A1"
}

test "any other line that begins with # is refused" {
  indent = each("", "  ", "\t")
  bad = each("#10432", "##10432", "#Zamalek", "#-- Friday", "#\u{a0}10432", "#\u{c}")
  expect parse("A1\n{indent}{bad}\n") fails BadLine { number: 2, begins_with_hash: true }
}

test "a comment doesn't swallow the list in a file whose lines end in CR" {
  expect parse("# Zamalek\rA1\rA2\r").join(" ") == "A1 A2"
}

type SampleLine = order(u8) | comment | blank

test "every order is read once, in its place, however the lines end" (
  lines: List<(SampleLine, u8)>,
) {
  endings = ["\n", "\r\n", "\r"]
  var text = "", expected = List<Text>()
  for (line, ending) in lines {
    match line {
      :order(number) => {
        text.add("A{number % 8}")
        expected.push_unique("A{number % 8}")
      }
      :comment => text.add("# A9")
      :blank => text.add(" ")
    }

    text.add(endings[ending % 3])
  }

  expect parse(text).join(" ") == expected.join(" ")
}
