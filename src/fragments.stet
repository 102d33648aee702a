// A fragment is the note for one change: some "key: value" lines, a blank line, and a description.
part header

import unicode
import ./blocks { Fences }
import ./problems { Problem }
import ./text_file

pub const folder = "fragments"
pub const extension = ".md"

pub type Change =
  | adds(name: Text)
  | fixes(bug: Text)
  | renames(old_name: Text, new_name: Text)
  | removes(name: Text)
  | undoes(fragment: Text)

pub data Fragment {
  name: Text,  // Its file's name, without the extension.
  change: Change,
  releases: List<Text>,
  scope: Text? = none,     // The feature that a fix mends.
  is_quiet: Bool = false,  // A quiet fix is counted, and not announced.
  steps: List<Text> = [],  // What users have to do because of it.
  description: Text = "",
}

// A Problem, before its file is known.
type Mistake { line: Int? = none, message: Text }

pub fn Fragment.problem(self, take message: Text) -> Problem {
  Problem { file: "{folder}/{@name}{extension}", message }
}

// Fails with the first Problem in the file.
pub fn parse(file_name: Str, text: Str) -> Fragment {
  file = "{folder}/{file_name}"
  name = file_name.strip_suffix(extension)
    else fail Problem { file, message: "a fragment's name has to end in {extension}" }

  parse_lines(name, text_file.lines(text)) catch mistake {
    fail Problem { file, line: mistake.line, message: mistake.message }
  }
}

fn parse_lines(name: Str, lines: [Str]) -> Fragment {
  header = Header.read(lines)
  (rest, rest_starts_at) = (lines[header.size..], header.size + 1)
  check_description(rest, rest_starts_at)
  ends_with_step = header.last_field == :step
  fragment = header.into_fragment(name, description_in(rest))
  if fragment.is_quiet and ends_with_step { check_not_part_of_step(rest, rest_starts_at) }
  fragment
}

// Checks the fields against each other.
fn Header.into_fragment(take self, name: Str, take description: Text) -> Fragment {
  change = @change
    else fail Mistake { message: "say what it adds, fixes, renames, removes or undoes" }
  releases = @releases
    else fail Mistake { message: "it needs a \"releases:\" line, left empty if it's unreleased" }

  if change is not :fixes(_) {
    if @scope is not none {
      fail Mistake { message: "only a fix can have an \"in:\" line" }
    }

    if @is_quiet is not none {
      fail Mistake { message: "only a fix can have a \"quiet:\" line" }
    }
  }

  steps = @steps.map(step => step.text())
  Fragment {
    name,
    change,
    releases,
    scope: @scope,
    is_quiet: @is_quiet else false,
    steps,
    description,
  }
}

fn description_in(lines: [Str]) -> Text {
  start = lines.find_where(line => not line.is_blank()) else return ""
  text = lines[start..].join("\n")
  if blocks.start_of(text).is_code { text.trim_end() } else { text.trim() }
}

fn check_description(lines: [Str], first_number: Int) {
  var fences = Fences.new()
  for index, line in lines {
    number = first_number + index
    check_printable(line) catch e { fail Mistake { ..e, line: number } }

    // A field that slipped below the blank line would otherwise pass as prose, and have no effect.
    if fences.open_since() is none and parse_field(line) is some((field, _)) {
      fail Mistake { line: number, message: "\"{field.key}:\" belongs above the first blank line" }
    }

    // Unlike a step's, a description's fence can't be indented as far as code is.
    if not blocks.is_indented_code(line) { fences.add_line(line, number) }
  }

  if fences.open_since() is some(line) { fail Mistake { line, message: "this fence isn't closed" } }
}

// A description that's never printed mustn't start with what was meant for the step above it.
fn check_not_part_of_step(lines: [Str], first_number: Int) {
  start = lines.find_where(line => not line.is_blank()) else return
  if blocks.start_of(lines[start]).could_be_step {
    message = "a quiet fix's description isn't printed: make this part of the step"
    fail Mistake { line: first_number + start, message }
  }
}

// A fragment's words are printed to a terminal, where a control character could hide a warning.
fn check_printable(line: Str) {
  if line.chars.any(c => c != '\t' and Int(c) is 0..=0x1f | 0x7f..=0x9f) {
    fail Mistake { message: "the line has a control character" }
  }
}

// Adds a release at the end of the "releases:" field, in a text that `parse` accepts.
pub fn with_release(text: Str, release: Str) -> Text {
  claim text_file.keeps_all(text, result)

  // A step's code is indented and a description comes later, so neither is taken for the field.
  index = text_file.lines(text).find_where(line => parse_field(line) is some((:releases, _)))
    else panic("a fragment has a \"releases:\" line")
  raw_lines = text.split('\n').list()
  (field, padding) = unicode.split_suffix_where(raw_lines[index], c => c.is_space())
  end = raw_lines[..index].sum(line => line.size + 1) + field.size

  var edited = copy text
  if not field.ends_with("releases:") and not field.ends_with(",") {
    edited.insert(end, ", {release}")
  } else if padding.starts_with(" ") {
    edited.insert(end + 1, release)
  } else {
    edited.insert(end, " {release}")
  }

  edited
}
