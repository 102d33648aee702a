// How blocks of code are marked in the maintainers' text: by indentation, or between fences.

const spaces_and_tabs = ascii_set(" \t")

fn indentation(line: Str) -> Str { line.first_bytes(line.bytes.skip(0, spaces_and_tabs)) }

pub fn is_indented(line: Str) -> Bool { not indentation(line).is_empty() }

// Markdown takes four columns of indentation as code, and a tab reaches that far.
pub fn is_indented_code(line: Str) -> Bool {
  line.starts_with("    ") or indentation(line).has('\t')
}

pub fn starts_as_code(text: Str) -> Bool {
  is_indented_code(text) or opening_fence(text.cut('\n').0) is not none
}

// Removes the indentation that all the lines share, not counting blank ones, which become empty.
// A tab never stands for spaces.
pub fn outdent(lines: [Text]) -> List<Text> {
  var margin = indentation(lines.first_where(line => not line.is_blank()) else "")
  for line in lines {
    if not line.is_blank() { margin = margin.common_prefix(line) }
  }

  lines.map(line => if line.is_blank() { "" } else { copy line.trim_prefix(margin) })
}

// The run of backticks or tildes that opened a block.
pub type Fence { mark: u8, size: Size }

pub fn opening_fence(line: Str) -> Fence? {
  text = line.trim_start().bytes
  mark = try text.first()
  size = text.find_where(byte => byte != mark) else text.size
  is_fence = size >= 3 and (mark == '~' or (mark == '`' and not text[size..].has('`')))
  if is_fence { Fence { mark, size } } else { none }
}

pub fn Fence.is_closed_by(self, line: Str) -> Bool {
  text = line.trim().bytes
  text.size >= @size and text.all(byte => byte == @mark)
}
