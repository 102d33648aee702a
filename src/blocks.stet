// Markdown's rules for the maintainers' text: what starts a block, and how code is marked.

// What a text's first line is, and what follows from that. The columns differ on purpose.
// - is_code: a description that starts so keeps its indentation, which is part of its meaning.
// - stands_apart: a paragraph that starts so can't run on from a label or from prose.
// - ends_prose: nothing runs on from a paragraph that has such a line anywhere. That leaves out
//   what's indented, since below prose it only goes on from that, and headings, which end with
//   their line.
// - could_be_step: the line might have been meant for a step above it. A step's lines need only one
//   space, where Markdown's code needs four.
pub table Start  | is_code: Bool | stands_apart: Bool | ends_prose: Bool | could_be_step: Bool {
  prose          | false         | false              | false            | false
  indented_prose | false         | false              | false            | true
  indented_code  | true          | true               | false            | true
  indented_fence | true          | true               | false            | true
  fence          | true          | true               | true             | true
  heading        | false         | true               | false            | false
  marker         | false         | true               | true             | false
  blank          | false         | true               | true             | false
}

// These start a list, a quote or a table. Three backticks count even where they open no fence,
// which only costs a blank line.
const markers: List<Text> = ["- ", "* ", "+ ", "1. ", "> ", "|", "```"]

pub fn start_of(text: Str) -> Start {
  // Most lines start with a letter, and every line of a description comes here.
  if text.get(0) is some(byte) and byte.is_letter() { return :prose }

  if text.is_blank() { return :blank }
  if is_indented_code(text) { return :indented_code }

  opens_block = is_fence(text.cut('\n').0)
  if is_indented(text) {
    return if opens_block { :indented_fence } else { :indented_prose }
  }

  if opens_block { return :fence }
  if is_heading(text) { return :heading }
  if markers.any(marker => text.starts_with(marker)) { :marker } else { :prose }
}

fn is_heading(text: Str) -> Bool {
  level = text.bytes.skip(0, "#")
  1 <= level <= 6 and text.get(level) == ' '
}

const spaces_and_tabs = ascii_set(" \t")

fn indentation(line: Str) -> Str { line.first_bytes(line.bytes.skip(0, spaces_and_tabs)) }

pub fn is_indented(line: Str) -> Bool { not indentation(line).is_empty() }

// Markdown takes four columns of indentation as code, and a tab reaches that far.
pub fn is_indented_code(line: Str) -> Bool {
  line.starts_with("    ") or indentation(line).has('\t')
}

// Removes the indentation that all the lines share, not counting blank ones, which become empty.
// A tab never stands for spaces.
pub fn outdent(lines: [Text]) -> List<Text> {
  var margin = indentation(lines.first_where(line => not line.is_blank()) else "")
  for line in lines {
    if not line.is_blank() { margin = margin.common_prefix(line) }
  }

  lines.map(line => if line.is_blank() { "" } else { copy line.trim_prefix(margin) })
}

// The run of backticks or tildes that opened a block.
type Fence { mark: u8, size: Size }

fn opening_fence(line: Str) -> Fence? {
  text = line.trim_start().bytes
  mark = try text.first()
  size = text.find_where(byte => byte != mark) else text.size
  is_opening = size >= 3 and (mark == '~' or (mark == '`' and not text[size..].has('`')))
  if is_opening { Fence { mark, size } } else { none }
}

fn Fence.is_closed_by(self, line: Str) -> Bool {
  text = line.trim().bytes
  text.size >= @size and text.all(byte => byte == @mark)
}

// Follows the fenced blocks in some lines, which are added in order.
pub type Fences { open: OpenBlock? = none }
type OpenBlock { fence: Fence, line_number: Int }

pub fn Fences.new() -> Fences { Fences {} }

pub fn Fences.add_line(edit self, line: Str, line_number: Int) {
  if @open is some(block) {
    if block.fence.is_closed_by(line) { @open = none }
  } else if opening_fence(line) is some(fence) {
    @open = OpenBlock { fence, line_number }
  }
}

// Returns the number of the line that opened a block, if it's still open.
pub fn Fences.open_since(self) -> Int? { @open?.line_number }

pub fn is_fence(line: Str) -> Bool { opening_fence(line) is not none }
