// The fields at the top of a fragment.
part of fragments

table Field | key: Str {
  adds      | "adds"
  fixes     | "fixes"
  renames   | "renames"
  removes   | "removes"
  undoes    | "undoes"
  scope     | "in"
  quiet     | "quiet"
  releases  | "releases"
  step      | "step"
}

// The fields that have been read so far.
type Header {
  size: Size = 0,  // In lines.
  change: Change? = none,
  releases: List<Text>? = none,
  scope: Text? = none,
  is_quiet: Bool? = none,
  steps: List<Step> = [],
  last_field: Field? = none,
  fences: Fences = Fences.new(),  // In the steps.
}

// The later lines are as they're written in the file, with all of their indentation.
type Step { first_line: Text, later_lines: List<Text> = [] }

fn Step.text(self) -> Text { ([@first_line] + blocks.outdent(@later_lines)).join("\n") }

// Reads the lines at the top of a fragment, as far as its fields go.
fn Header.read(lines: [Str]) -> Header {
  var header = Header {}
  for index, line in lines {
    if index == header.size { header.size += header.lines_to_take(lines[index..]) }
    if index == header.size { break }
    header.add_line(line, index + 1) catch e { fail Mistake { ..e, line: index + 1 } }
  }

  if header.fences.open_since() is some(line) {
    fail Mistake { line, message: "this fence isn't closed within its step's indented lines" }
  }

  header
}

// Returns how many lines lead up to the next one with text, including it, or 0 if the fields end
// here. A blank line ends them, unless it's in a step's fenced block or leads to one.
fn Header.lines_to_take(self, rest: [Str]) -> Size {
  blank_count = rest.find_where(line => not line.is_blank()) else return 0
  next = rest[blank_count]
  goes_on = if @fences.open_since() is not none {
    blocks.is_indented(next)
  } else {
    blank_count == 0
      or (@last_field == :step and blocks.is_indented(next) and blocks.is_fence(next))
  }

  if goes_on { blank_count + 1 } else { 0 }
}

fn Header.add_line(edit self, line: Str, line_number: Int) {
  check_printable(line)
  if @last_field == :step and (line.is_blank() or blocks.is_indented(line)) {
    @steps[@steps.size - 1].later_lines.push(line)
    @fences.add_line(line, line_number)
    return
  }

  (field, value) = parse_field(line) else {
    keys = Field.all.map(known => "{known.key}:").join(" ")
    fail Mistake { message: "expected a blank line, or one of {keys}" }
  }

  if value.is_empty() and field != :releases {
    fail Mistake { message: "\"{field.key}:\" has nothing after it" }
  }

  @last_field = field
  match field {
    :adds => @set_change(:adds(parse_feature(value)))
    :fixes => @set_change(:fixes(value))
    :renames => @set_change(parse_rename(value))
    :removes => @set_change(:removes(parse_feature(value)))
    :undoes => @set_change(:undoes(value.trim_suffix(extension)))
    :step => {
      @steps.push(Step { first_line: value })
      @fences.add_line(value, line_number)
    }
    :scope => {
      if @scope is not none { fail Mistake { message: "\"in:\" is given twice" } }
      @scope = parse_feature(value)
    }
    :quiet => {
      if @is_quiet is not none { fail Mistake { message: "\"quiet:\" is given twice" } }
      @is_quiet = match value {
        "yes" => true
        "no" => false
        else => fail Mistake { message: "expected \"quiet: yes\" or \"quiet: no\"" }
      }
    }
    :releases => {
      if @releases is not none { fail Mistake { message: "\"releases:\" is given twice" } }
      @releases = value.replace(",", " ").words().map(word => copy word)
    }
  }
}

fn parse_field(line: Str) -> (Field, Str)? {
  (key, value) = line.cut(':')
  (try Field.all.first_where(field => field.key == key), unicode.trim(try value))
}

fn Header.set_change(edit self, take change: Change) {
  if @change is not none {
    fail Mistake { message: "a fragment describes only one change" }
  }

  @change = change
}

fn parse_rename(value: Str) -> Change {
  (before, some(after)) = value.cut_text(" -> ")
    else fail Mistake { message: "expected \"renames: OLD -> NEW\"" }

  old_name = parse_feature(unicode.trim(before))
  new_name = parse_feature(unicode.trim(after))
  if old_name == new_name { fail Mistake { message: "the two names are the same" } }
  :renames(old_name, new_name)
}

// A name is printed between backticks, and has to fit on either side of a rename's arrow.
fn parse_feature(name: Str) -> Text {
  if name.has('`') or name.words().has("->") {
    fail Mistake { message: "a feature's name can't contain ` or a lone ->" }
  }

  name
}
