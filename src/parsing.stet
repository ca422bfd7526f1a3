// Reads the counts and sizes that the binder types, at a question or on the command line.
import ./book { Count }
import ./nesting { Sizes, max_sizes }

pub data Refusal { reason: Text }

pub fn parse_count(answer: Str) -> Count {
  if answer.to_int() is some(number) and Count.of(number) is some(count) { return count }

  is_number = not answer.is_empty() and answer.bytes.all(byte => byte.is_digit())
  if is_number and answer.to_int() != 0 { fail Refusal { reason: "That's too many to count." } }
  fail Refusal { reason: "Type a whole number, 1 or more." }
}

// Reads one size, or several with commas between them.
pub fn parse_sizes(answer: Str) -> Sizes {
  parts = answer.split(',').list()
  var sizes = List<Count>()
  for at, part in parts {
    size = parse_count(part.trim()) catch refusal {
      if parts.size == 1 { fail refusal }
      fail Refusal { reason: "Size {at + 1} of {parts.size}: {refusal.reason}" }
    }

    sizes.push(size)
  }

  Sizes.of(sizes) else fail Refusal { reason: "Type at most {max_sizes} sizes." }
}
