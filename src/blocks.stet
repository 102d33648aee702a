// How blocks of code are marked in the maintainers' text: by indentation, or between fences.

const spaces_and_tabs = ascii_set(" \t")

pub fn indentation(line: Str) -> Str { line.first_bytes(line.bytes.skip(0, spaces_and_tabs)) }

// Removes the indentation that all the lines share. A tab never stands for spaces.
pub fn outdent(lines: [Text]) -> List<Text> {
  var margin = indentation(lines.first() else return [])
  for line in lines { margin = margin.common_prefix(line) }
  lines.map(line => copy line.trim_prefix(margin))
}
