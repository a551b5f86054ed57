// The format that outlines and roads share: a few coordinates on each line, with comments.

// This keeps a product of two coordinates within 64 bits.
const max_coordinate = 1_000_000_000

// The lines that aren't blank, each with its number and without its comment.
pub fn numbered_lines(text: Str) -> List<(Int, Str)> {
  var lines = List<(Int, Str)>()
  for index, line in text.trim_prefix("\u{feff}").lines() {
    (content, _) = line.cut('#')
    if not content.is_blank() { lines.push((index + 1, content)) }
  }

  lines
}

// Reads a line such as "120 80" or "120, 80".
pub fn parse(line: Str) -> List<Int>? {
  fields = if line.has(',') { line.split(',').list() } else { line.words().list() }
  var numbers = List<Int>()
  for field in fields {
    number = try field.trim().to_int()
    if not -max_coordinate <= number <= max_coordinate { return none }
    numbers.push(number)
  }

  numbers
}
