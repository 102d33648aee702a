// How the maintainers' files divide into lines.

// Some editors begin a file with a byte-order mark.
pub fn lines(text: Str) -> List<Str> { text.trim_prefix("\u{feff}").lines() }

// `after` is `before` with some bytes put in at one place, or with none.
pub spec fn keeps_all(before: [u8], after: [u8]) -> Bool {
  after.size >= before.size and any at in 0..=before.size {
    after[..at] == before[..at] and after[after.size - before.size + at..] == before[at..]
  }
}

// Adds a line at the end, with the line ending that the text last used.
pub fn with_line(text: Str, line: Str) -> Text {
  ending = if text.find_last('\n') is some(at) and text.get(at - 1) == '\r' { "\r\n" } else { "\n" }
  if text.ends_with("\n") { "{text}{line}{ending}" } else { "{text}{ending}{line}{ending}" }
}

expect with_line("a", "b") == "a\nb\n"
expect with_line("\n", "b") == "\nb\n"
expect with_line("a\r\nb\n", "c") == "a\r\nb\nc\n"
expect with_line("a\nb\r\n\r\n", "c") == "a\nb\r\n\r\nc\r\n"
expect with_line("\u{feff}a\r\nb  # Current", "c") == "\u{feff}a\r\nb  # Current\r\nc\r\n"
