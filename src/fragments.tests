pub fn mistake_in(text: Str) -> Text {
  _ = parse("a.md", text) catch e { return e.describe().trim_prefix("fragments/a.md:").trim() }
  "accepted"
}

fn change_in(line: Str) -> Change { parse("a.md", "{line}\nreleases:").change }

test "a fragment has a header and a description" {
  expect parse("crash.md", "fixes: #7\r\nreleases: 2.0, 1.0.1\r\n\r\nOne.\r\n\r\nTwo: more.\r\n")
    == Fragment {
      name: "crash",
      change: :fixes("#7"),
      releases: ["2.0", "1.0.1"],
      description: "One.\n\nTwo: more.",
    }

  expect parse("a.md", "releases:\nadds: x").releases.is_empty()
}

test "each kind of change is read" {
  expect change_in("adds:  dark mode ") == :adds("dark mode")
  expect change_in(each("undoes: crash", "undoes: crash.md")) == :undoes("crash")
  expect change_in("removes: io::read") == :removes("io::read")
  expect change_in("renames: p->x  ->  p->y") == :renames("p->x", "p->y")
}

test "mistakes are refused with their line" {
  expect mistake_in("") == "say what it adds, fixes, renames, removes or undoes"
  expect mistake_in("adds: x") == "it needs a \"releases:\" line, left empty if it's unreleased"
  expect mistake_in("adds: x\nin: y\nreleases:") == "only a fix can have an \"in:\" line"
  expect mistake_in("in: x\nin: y") == "2: \"in:\" is given twice"
  expect mistake_in("adds:") == "1: \"adds:\" has nothing after it"
  expect mistake_in("adds: x\nfixes: y") == "2: a fragment describes only one change"
  expect mistake_in("releases:\nreleases: 1") == "2: \"releases:\" is given twice"
  expect mistake_in("adds: x\nrelease: 1").starts_with("2: expected a blank line, or one of adds: ")
  expect mistake_in("adds: x\n\nreleases: 1")
    == "3: \"releases:\" belongs above the first blank line"
  expect mistake_in(each("renames: x", "renames: x -> ", "renames: -> y"))
    == "1: expected \"renames: OLD -> NEW\""
  expect mistake_in("renames: x -> x") == "1: the two names are the same"
  expect mistake_in(each("adds: `x`", "renames: x -> y -> z"))
    == "1: a feature's name can't contain ` or a lone ->"
  expect mistake_in("adds: \u{1b}[8m") == "1: the line has a control character"
  expect parse("a.txt", "adds: x\nreleases:") fails Problem { .. }
}

test "damaged text is read or refused, and never panics" (position: u8, inserted: Text) {
  var text = "renames: a -> b\nreleases: 1, 2\n\nWords.\n"
  text.insert(Int(position) % text.size, inserted)
  _ = mistake_in(text)
}

test "a release goes at the end of the field, and every other byte stays" {
  (field, edited) = each(
    ("releases:", "releases: 2.1"),
    ("releases: ", "releases: 2.1"),
    ("releases:  ", "releases: 2.1 "),
    ("releases:\t", "releases: 2.1\t"),
    ("releases: 1.0.1", "releases: 1.0.1, 2.1"),
    ("releases:1 2 ", "releases:1 2, 2.1 "),
    ("releases: 1\u{a0}", "releases: 1, 2.1\u{a0}"),
    ("releases: 1,", "releases: 1, 2.1"),
    ("releases: 1, ", "releases: 1, 2.1"),
  )
  (before, after) = each(
    ("", "\nadds: x\n"),
    ("\u{feff}", "\r\nadds: x\r\n"),
    ("\u{feff}adds: é\r\n", ""),
    ("adds: x\nstep: releases:\r\n  ```\n  releases:\n\n  ```\n", "\r\n\n```\nreleases:\n```\n"),
  )
  expect with_release(before + field + after, "2.1") == before + edited + after
}

test "adding a release changes nothing else that's read from a fragment" (pieces: List<u8>) {
  choices: List<Text> = [" ", ",", "\t", "\u{a0}", "\u{2028}", "1", "é", ":", "releases:", "\r\n"]
  value = pieces.first_items(6).map(piece => copy choices[Int(piece) % choices.size]).join("")
  text = "adds: x\nreleases:{value}"
  fragment = parse("a.md", text) catch _ { return }
  expect parse("a.md", with_release(text, "2.1"))
    == Fragment { ..fragment, releases: fragment.releases + ["2.1"] }
}
