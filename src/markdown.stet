// Lays out a guide as Markdown.
import ./blocks
import ./guide { Entry, Guide }
import ./net { Difference }

// In the order in which they're written: what can break a user's setup comes before the good news.
table Section | title: Str {
  lost        | "Warning: fixes that you lose"
  removed     | "Removed"
  renamed     | "Renamed"
  added       | "Added"
  fixed       | "Fixed"
}

fn section_of(difference: Difference) -> Section {
  match difference {
    :lost(_) => :lost
    :removed(_, _) => :removed
    :renamed(_, _, _) => :renamed
    :added(_, _) => :added
    :fixed(_) => :fixed
  }
}

pub fn heading(level: Size, title: Str) -> Text { "{"#".repeat(level)} {title}\n" }

// Writes what goes below the guide's title. `level` is that of the sections' headings.
pub fn sections(guide: Guide, level: Size) -> Text {
  var text = ""
  if not guide.steps.is_empty() { text += "\n{heading(level, "Steps that you must take")}\n" }
  for index, step in guide.steps { text += list_item("{index + 1}. ", step) }

  for section in Section.all {
    entries = guide.entries.filter(entry => section_of(entry.difference) == section)
    if entries.is_empty() { continue }
    text += "\n{heading(level, section.title)}\n"
    for entry in entries { text += bullet(entry) }
  }

  if text.is_empty() { "\nNo changes.\n" } else { text }
}

fn label(difference: Difference) -> Text {
  match difference {
    :lost(bug) | :fixed(bug) => "**{bug}**"
    :removed(_, name) | :added(_, name) => "`{name}`"
    :renamed(_, old_name, new_name) => "`{old_name}` is now `{new_name}`"
  }
}

// Prose runs on from the label. From the first list or block of code on, paragraphs stand apart.
fn bullet(entry: Entry) -> Text {
  var text = label(entry.difference), is_running_on = true
  for index, paragraph in entry.paragraphs {
    // Only a first line can begin indented code. Below prose, an indented line continues it.
    is_running_on =
      is_running_on and starts_as_prose(paragraph) and not blocks.starts_as_indented_code(paragraph)
    text += if not is_running_on { "\n\n" } else if index == 0 { ": " } else { "\n" }
    text += paragraph
    is_running_on = is_running_on and paragraph.lines().all(line => starts_as_prose(line))
  }

  list_item("- ", text)
}

const block_markers: List<Text> = ["```", "~~~", "- ", "* ", "+ ", "1. ", "> ", "|"]

fn starts_as_prose(text: Str) -> Bool {
  not text.is_blank() and not block_markers.any(marker => text.starts_with(marker))
}

fn list_item(marker: Str, text: Str) -> Text {
  var item = ""
  for index, line in text.lines() {
    if not line.is_blank() {
      item += "{if index == 0 { marker } else { " ".repeat(marker.size) }}{line}"
    }

    item += "\n"
  }

  item
}
