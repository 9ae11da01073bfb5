// Reads the support lead's list of orders.
import ./input_lines
import ./records { Id }

pub data BadLine { number: Int, begins_with_hash: Bool }

pub BadLine is Shown {
  fn text(self) -> LogLine {
    var message: LogLine = "line {@number} of the list isn't an order's id"
    if @begins_with_hash {
      message.add(": leave out the #, or put a space after it for a comment")
    }

    message
  }
}

// Each line has one id, or is blank, or is a comment. An order that's listed twice counts once, so
// that two tasks never refund it at the same time.
pub fn parse(text: Str) -> List<Id> {
  claim if succeeds {
    every i in 0..result.size {
      every j in 0..i { result[i] != result[j] }
    }
  }

  // No line is passed over unless it's blank or a comment.
  claim if succeeds {
    every line in input_lines.with_lf_endings(text).lines() {
      input_lines.is_blank_or_comment(line) or any order in result { order == line.trim() }
    }
  }

  var orders = Set<Id>()
  for line in input_lines.content_of(text) {
    orders.add(Id.of(line.text)
      else fail BadLine { number: line.number, begins_with_hash: line.text.starts_with("#") })
  }

  orders.keys()
}
