// A fragment is the note for one change: some "key: value" lines, a blank line, and a description.
import unicode
import ./blocks { Fence }
import ./problems { Problem }
import ./text_file

pub const folder = "fragments"
pub const extension = ".md"

pub type Change =
  | adds(name: Text)
  | fixes(bug: Text)
  | renames(old_name: Text, new_name: Text)
  | removes(name: Text)
  | undoes(fragment: Text)

pub data Fragment {
  name: Text,  // Its file's name, without the extension.
  change: Change,
  releases: List<Text>,
  scope: Text? = none,     // The feature that a fix mends.
  is_quiet: Bool = false,  // A quiet fix is counted, and not announced.
  steps: List<Text> = [],  // What users have to do because of it.
  description: Text = "",
}

table Field | key: Str {
  adds      | "adds"
  fixes     | "fixes"
  renames   | "renames"
  removes   | "removes"
  undoes    | "undoes"
  scope     | "in"
  quiet     | "quiet"
  releases  | "releases"
  step      | "step"
}

// The fields that have been read so far.
type Header {
  change: Change? = none,
  releases: List<Text>? = none,
  scope: Text? = none,
  is_quiet: Bool? = none,
  steps: List<Step> = [],
  last_field: Field? = none,
  open_block: OpenBlock? = none,  // In the last step.
}

// A fenced block that hasn't been closed yet.
type OpenBlock { fence: Fence, line_number: Int }

// The later lines are as they're written in the file, with all of their indentation.
type Step { first_line: Text, later_lines: List<Text> = [] }

type BadLine { message: Text }

pub fn Fragment.problem(self, take message: Text) -> Problem {
  Problem { file: "{folder}/{@name}{extension}", message }
}

// Fails with the first Problem in the file.
pub fn parse(file_name: Str, text: Str) -> Fragment {
  file = "{folder}/{file_name}"
  name = file_name.strip_suffix(extension)
    else fail Problem { file, message: "a fragment's name has to end in {extension}" }

  lines = text_file.lines(text)
  var header = Header {}, header_size = 0
  var description_block: OpenBlock? = none
  for index, line in lines {
    if index == header_size { header_size += header.lines_to_take(lines[index..]) }
    is_in_header = index < header_size
    if not is_in_header and header.open_block is not none { break }

    {
      check_printable(line)
      if is_in_header {
        header.add_line(line, index + 1)
      } else {
        check_description(line, index + 1, edit description_block)
      }
    } catch e {
      fail Problem { file, line: index + 1, message: e.message }
    }
  }

  if header.open_block is some(block) {
    message = "this fence isn't closed within its step's indented lines"
    fail Problem { file, line: block.line_number, message }
  }

  if description_block is some(block) {
    fail Problem { file, line: block.line_number, message: "this fence isn't closed" }
  }

  change = header.change
    else fail Problem { file, message: "say what it adds, fixes, renames, removes or undoes" }
  releases = header.releases else fail Problem {
    file,
    message: "it needs a \"releases:\" line, left empty if it's unreleased",
  }

  if header.scope is not none and change is not :fixes(_) {
    fail Problem { file, message: "only a fix can have an \"in:\" line" }
  }

  if header.is_quiet is not none and change is not :fixes(_) {
    fail Problem { file, message: "only a fix can have a \"quiet:\" line" }
  }

  is_quiet = header.is_quiet else false
  if is_quiet and header.last_field == :step and leading_code(lines[header_size..]) is some(at) {
    message = "a quiet fix's description isn't printed: make this part of the step"
    fail Problem { file, line: header_size + at + 1, message }
  }

  steps = header.steps.map(step => step.text())
  description = parse_description(lines[header_size..])
  Fragment { name, change, releases, scope: header.scope, is_quiet, steps, description }
}

// Adds a release at the end of the "releases:" field, in a text that `parse` accepts.
pub fn with_release(text: Str, release: Str) -> Text {
  claim text_file.keeps_all(text, result)

  // A step's code is indented and a description comes later, so neither is taken for the field.
  index = text_file.lines(text).find_where(line => parse_field(line) is some((:releases, _)))
    else panic("a fragment has a \"releases:\" line")
  raw_lines = text.split('\n').list()
  (field, padding) = unicode.split_suffix_where(raw_lines[index], c => c.is_space())
  end = raw_lines[..index].sum(line => line.size + 1) + field.size

  var edited = copy text
  if not field.ends_with("releases:") and not field.ends_with(",") {
    edited.insert(end, ", {release}")
  } else if padding.starts_with(" ") {
    edited.insert(end + 1, release)
  } else {
    edited.insert(end, " {release}")
  }

  edited
}

fn Step.text(self) -> Text { ([@first_line] + blocks.outdent(@later_lines)).join("\n") }

// Returns where a description starts, if that line could be meant to go on from a step above it.
fn leading_code(lines: [Str]) -> Size? {
  start = try lines.find_where(line => not line.is_blank())
  if blocks.start_of(lines[start]).could_be_step { start } else { none }
}

fn parse_description(lines: [Str]) -> Text {
  start = lines.find_where(line => not line.is_blank()) else return ""
  text = lines[start..].join("\n")
  if blocks.start_of(text).is_code { text.trim_end() } else { text.trim() }
}

// A fragment's words are printed to a terminal, where a control character could hide a warning.
fn check_printable(line: Str) {
  if line.chars.any(c => c != '\t' and Int(c) is 0..=0x1f | 0x7f..=0x9f) {
    fail BadLine { message: "the line has a control character" }
  }
}

// A field that slipped below the blank line would otherwise pass as prose, and have no effect.
fn check_description(line: Str, line_number: Int, edit open_block: OpenBlock?) {
  if open_block is none and parse_field(line) is some((field, _)) {
    fail BadLine { message: "\"{field.key}:\" belongs above the first blank line" }
  }

  if not blocks.is_indented_code(line) { track_fences(line, line_number, edit open_block) }
}

fn parse_field(line: Str) -> (Field, Str)? {
  (key, value) = line.cut(':')
  (try Field.all.first_where(field => field.key == key), unicode.trim(try value))
}

// Returns how many lines lead up to the next one with text, including it, or 0 if the fields end
// here. A blank line ends them, unless it's in a step's fenced block or leads to one.
fn Header.lines_to_take(self, rest: [Str]) -> Size {
  blank_count = rest.find_where(line => not line.is_blank()) else return 0
  next = rest[blank_count]
  goes_on = if @open_block is not none {
    blocks.is_indented(next)
  } else {
    blank_count == 0
      or (@last_field == :step
        and blocks.is_indented(next)
        and blocks.opening_fence(next) is not none)
  }

  if goes_on { blank_count + 1 } else { 0 }
}

fn Header.add_line(edit self, line: Str, line_number: Int) {
  if @last_field == :step and (line.is_blank() or blocks.is_indented(line)) {
    @steps[@steps.size - 1].later_lines.push(line)
    track_fences(line, line_number, edit @open_block)
    return
  }

  (field, value) = parse_field(line) else {
    keys = Field.all.map(known => "{known.key}:").join(" ")
    fail BadLine { message: "expected a blank line, or one of {keys}" }
  }

  if value.is_empty() and field != :releases {
    fail BadLine { message: "\"{field.key}:\" has nothing after it" }
  }

  @last_field = field
  match field {
    :adds => @set_change(:adds(parse_feature(value)))
    :fixes => @set_change(:fixes(value))
    :renames => @set_change(parse_rename(value))
    :removes => @set_change(:removes(parse_feature(value)))
    :undoes => @set_change(:undoes(value.trim_suffix(extension)))
    :step => {
      @steps.push(Step { first_line: value })
      track_fences(value, line_number, edit @open_block)
    }
    :scope => {
      if @scope is not none { fail BadLine { message: "\"in:\" is given twice" } }
      @scope = parse_feature(value)
    }
    :quiet => {
      if @is_quiet is not none { fail BadLine { message: "\"quiet:\" is given twice" } }
      @is_quiet = match value {
        "yes" => true
        "no" => false
        else => fail BadLine { message: "expected \"quiet: yes\" or \"quiet: no\"" }
      }
    }
    :releases => {
      if @releases is not none { fail BadLine { message: "\"releases:\" is given twice" } }
      @releases = value.replace(",", " ").words().map(word => copy word)
    }
  }
}

fn track_fences(line: Str, line_number: Int, edit open_block: OpenBlock?) {
  if open_block is some(block) {
    if block.fence.is_closed_by(line) { open_block = none }
  } else if blocks.opening_fence(line) is some(fence) {
    open_block = OpenBlock { fence, line_number }
  }
}

fn Header.set_change(edit self, take change: Change) {
  if @change is not none {
    fail BadLine { message: "a fragment describes only one change" }
  }

  @change = change
}

fn parse_rename(value: Str) -> Change {
  (before, some(after)) = value.cut_text(" -> ")
    else fail BadLine { message: "expected \"renames: OLD -> NEW\"" }

  old_name = parse_feature(unicode.trim(before))
  new_name = parse_feature(unicode.trim(after))
  if old_name == new_name { fail BadLine { message: "the two names are the same" } }
  :renames(old_name, new_name)
}

// A name is printed between backticks, and has to fit on either side of a rename's arrow.
fn parse_feature(name: Str) -> Text {
  if name.has('`') or name.words().has("->") {
    fail BadLine { message: "a feature's name can't contain ` or a lone ->" }
  }

  name
}
