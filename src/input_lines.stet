// Reads the lines of the list of orders or of the rulings, which share their form of comment.

// `number` counts every line of the file, from 1. `text` has no space around it.
pub data Line { number: Int, text: Text }

// Returns the lines that aren't blank or comments.
pub fn content_of(text: Str) -> List<Line> {
  claim every line in with_lf_endings(text).lines() {
    is_blank_or_comment(line) or any kept in result { kept.text == line.trim() }
  }

  unified = with_lf_endings(text)
  var found = List<Line>()
  for index, line in unified.lines() {
    if line.trim().is_empty() or has_comment_mark(line.trim_start()) { continue }
    found.push(Line { number: index + 1, text: line.trim() })
  }

  found
}

// `lines` doesn't split at a bare CR, which would let a comment run on over the lines after it.
pub fn with_lf_endings(text: Str) -> Text { text.replace("\r\n", "\n").replace("\r", "\n") }

// A # alone isn't enough, since order numbers are often written as #10432.
fn has_comment_mark(line: Str) -> Bool {
  claim result == is_comment(line)

  hashes = line.bytes.skip(0, "#")
  hashes > 0 and line.get(hashes) is none | some(' ' | '\t')
}

pub spec fn is_blank_or_comment(line: Str) -> Bool {
  line.trim().is_empty() or is_comment(line.trim_start())
}

// It begins with one or more #, and then has a space or a tab, or ends.
spec fn is_comment(line: Str) -> Bool {
  any hashes in 1..=line.size {
    (every at in 0..hashes { line[at] == '#' })
      and (hashes == line.size or line[hashes] is ' ' | '\t')
  }
}
