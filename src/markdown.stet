// Lays out a guide as Markdown.
import ./blocks
import ./guide { Entry, Guide }
import ./net { Difference }

// In the order in which they're written: what can break a user's setup comes before the good news.
table Section | title: Str {
  lost        | "Warning: fixes that you lose"
  removed     | "Removed"
  renamed     | "Renamed"
  added       | "Added"
  fixed       | "Fixed"
}

fn section_of(difference: Difference) -> Section {
  claim " {result.title}\n" == wording(difference).0

  match difference {
    :lost(_) => :lost
    :removed(_, _) => :removed
    :renamed(_, _, _) => :renamed
    :added(_, _) => :added
    :fixed(_) => :fixed
  }
}

pub fn heading(level: Size, title: Str) -> Text { "{"#".repeat(level)} {title}\n" }

// The heading that a reader looks under for a difference, and how its bullet starts.
pub spec fn wording(difference: Difference) -> ([u8], [u8]) {
  match difference {
    :lost(bug) => (" Warning: fixes that you lose\n", "- **{bug}**")
    :removed(_, name) => (" Removed\n", "- `{name}`")
    :renamed(_, was, now) => (" Renamed\n", "- `{was}` is now `{now}`")
    :added(_, name) => (" Added\n", "- `{name}`")
    :fixed(bug) => (" Fixed\n", "- **{bug}**")
  }
}

pub spec fn announces(text: [u8], difference: Difference) -> Bool {
  text.contains(wording(difference).0) and text.contains(wording(difference).1)
}

// Writes what goes below the guide's title. `level` is that of the sections' headings.
pub fn sections(guide: Guide, level: Size) -> Text {
  // The steps come first and the warnings next, and there's nothing but these sections.
  claim if guide.steps.is_empty() and guide.entries.is_empty() {
    result == "\nNo changes.\n"
  } else {
    result
      == steps_section(guide.steps, level)
        + entries_section(guide.entries, :lost, level)
        + entries_section(guide.entries, :removed, level)
        + entries_section(guide.entries, :renamed, level)
        + entries_section(guide.entries, :added, level)
        + entries_section(guide.entries, :fixed, level)
  }

  claim every entry in guide.entries { entry.is_quiet or announces(result, entry.difference) }

  if guide.steps.is_empty() and guide.entries.is_empty() { return "\nNo changes.\n" }

  var text = steps_section(guide.steps, level)
  for section in Section.all { text += entries_section(guide.entries, section, level) }
  text
}

fn steps_section(steps: [Text], level: Size) -> Text {
  // Each step is printed once, in order, with its number.
  claim if steps.is_empty() {
    result == ""
  } else {
    result
      == "\n{heading(level, "Steps that you must take")}\n"
        + range_list(0, steps.size).flat_map(index => numbered(index + 1, steps[index]))
  }

  if steps.is_empty() { return "" }

  var text = "\n{heading(level, "Steps that you must take")}\n"
  for index, step in steps { text += step_item(index + 1, step) }

  text
}

fn step_item(number: Int, step: Str) -> Text {
  claim result == numbered(number, step)

  marker = "{number}. "
  marker + hang(step, " ".repeat(marker.size))
}

spec fn numbered(number: Int, step: [u8]) -> [u8] {
  "{number}. " + hung(step, " ".repeat("{number}. ".size))
}

fn entries_section(entries: [Entry], section: Section, level: Size) -> Text {
  // It has one bullet for each entry of its kind that isn't quiet, and then counts the quiet ones.
  spec own = entries.filter(entry => section_of(entry.difference) == section)
  claim if own.is_empty() {
    result == ""
  } else {
    result
      == "\n{heading(level, section.title)}\n"
        + own.filter(entry => not entry.is_quiet).flat_map(entry => bullet(entry).bytes)
        + tally(own.count(entry => entry.is_quiet))
  }

  claim every entry in entries {
    if section_of(entry.difference) == section and not entry.is_quiet {
      announces(result, entry.difference)
    }
  }

  listed = entries.filter(entry => section_of(entry.difference) == section)
  if listed.is_empty() { return "" }

  "\n{heading(level, section.title)}\n"
    + bullets(listed.filter(entry => not entry.is_quiet))
    + quiet_bullet(listed.count(entry => entry.is_quiet))
}

fn bullets(entries: [Entry]) -> Text {
  claim result == entries.flat_map(entry => bullet(entry).bytes)
  claim every entry in entries { result.contains(wording(entry.difference).1) }

  var text = ""
  for entry in entries { text += bullet(entry) }
  text
}

// What a reader is told of this many quiet fixes.
spec fn tally(count: Int) -> [u8] {
  if count == 0 { "" } else if count == 1 { "- 1 minor fix\n" } else { "- {count} minor fixes\n" }
}

fn quiet_bullet(count: Size) -> Text {
  claim result == tally(count)

  if count == 0 { return "" }
  "- {count} minor {if count == 1 { "fix" } else { "fixes" }}\n"
}

fn label(difference: Difference) -> Text {
  match difference {
    :lost(bug) | :fixed(bug) => "**{bug}**"
    :removed(_, name) | :added(_, name) => "`{name}`"
    :renamed(_, old_name, new_name) => "`{old_name}` is now `{new_name}`"
  }
}

// Prose runs on from the label. From the first list, heading or code on, paragraphs stand apart.
fn bullet(entry: Entry) -> Text {
  claim result.starts_with(wording(entry.difference).1) and result.ends_with("\n")

  var text = "", is_running_on = true
  for index, paragraph in entry.paragraphs {
    is_running_on = is_running_on and not blocks.start_of(paragraph).stands_apart
    text += if not is_running_on { "\n\n" } else if index == 0 { ": " } else { "\n" }
    text += paragraph
    is_running_on =
      is_running_on and not paragraph.lines().any(line => blocks.start_of(line).ends_prose)
  }

  "- {label(entry.difference)}{hang(text, "  ")}"
}

// Each line as it was written, and all but the first behind the same margin. Blank ones are
// emptied.
spec fn hung(text: [u8], margin: [u8]) -> [u8] {
  lines = text.parts('\n')
  lines[0] + "\n" + lines[1..].flat_map(line => later_line(line, margin))
}

spec fn later_line(line: [u8], margin: [u8]) -> [u8] {
  if every c in utf8_chars(line) { is_blank_char(c) } { "\n" } else { margin + line + "\n" }
}

// Indents the later lines of a list item, so that they stay inside it.
fn hang(text: Str, margin: Str) -> Text {
  claim result == hung(text, margin)

  lines = text.split('\n').list()
  var item = "{lines[0]}\n"
  for line in lines[1..] {
    item += if line.is_blank() { "\n" } else { "{margin}{line}\n" }
  }

  item
}
