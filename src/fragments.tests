fn refusal(text: Str) -> Text {
  _ = parse("a.md", text) catch e { return e.describe().trim_prefix("fragments/a.md:").trim() }
  "accepted"
}

fn change_in(line: Str) -> Change { parse("a.md", "{line}\nreleases:").change }

test "a fragment has a header and a description" {
  expect parse("crash.md", "fixes: #7\r\nreleases: 2.0, 1.0.1\r\n\r\nOne.\r\n\r\nTwo: more.\r\n")
    == Fragment {
      name: "crash",
      change: :fixes("#7"),
      releases: ["2.0", "1.0.1"],
      description: "One.\n\nTwo: more.",
    }

  expect parse("a.md", "releases:\nadds: x").releases.is_empty()
}

test "each kind of change is read" {
  expect change_in("adds:  dark mode ") == :adds("dark mode")
  expect change_in(each("undoes: crash", "undoes: crash.md")) == :undoes("crash")
  expect change_in("removes: io::read") == :removes("io::read")
  expect change_in("renames: p->x  ->  p->y") == :renames("p->x", "p->y")
}

test "a step goes on over indented lines" {
  expect parse("a.md", "adds: x\nstep: One\n  more.\nreleases:\nstep: Two.").steps
    == ["One\nmore.", "Two."]
  expect refusal("step: One\nadds: x\n  more.").starts_with("3: expected a blank line")
}

test "outside a fence, a blank line ends the fields" {
  step = each("~~~\n\n  ~~~", "```a```", "``")
  fragment = parse("a.md", "adds: x\nreleases:\nstep: {step}\n\n  Words.\n~~~\n~~~")
  expect fragment.steps == [step.replace("  ", "")] and fragment.description == "Words.\n~~~\n~~~"
  expect parse("a.md", "releases:\nfixes: ~~~\n\nWords.").description == "Words."
}

test "a description's first line keeps its indentation only if that makes it code" {
  fields = "adds: x\nreleases:\n\n"
  expect parse("a.md", "{fields}   a\n   b\n").description == "a\n   b"
  expect parse("a.md", "{fields}    a\n    b\n").description == "    a\n    b"
  expect parse("a.md", "{fields}\ta\n\t\tb\n").description == "\ta\n\t\tb"
  expect parse("a.md", "{fields}    \n").description == ""
}

test "an indented fence that starts a description stays level with its code" {
  block = "  ```py\n  if a:\n    b()\n  ```"
  expect parse("a.md", "adds: x\nreleases:\n\n{block}\n").description == block
}

test "mistakes are refused with their line" {
  expect refusal("") == "say what it adds, fixes, renames, removes or undoes"
  expect refusal("adds: x") == "it needs a \"releases:\" line, left empty if it's unreleased"
  expect refusal("adds: x\nin: y\nreleases:") == "only a fix can have an \"in:\" line"
  expect refusal("in: x\nin: y") == "2: \"in:\" is given twice"
  expect refusal("adds:") == "1: \"adds:\" has nothing after it"
  expect refusal("adds: x\nfixes: y") == "2: a fragment describes only one change"
  expect refusal("releases:\nreleases: 1") == "2: \"releases:\" is given twice"
  expect refusal("adds: x\nrelease: 1").starts_with("2: expected a blank line, or one of adds: ")
  expect refusal("adds: x\n\nreleases: 1") == "3: \"releases:\" belongs above the first blank line"
  expect refusal(each("renames: x", "renames: x -> ", "renames: -> y"))
    == "1: expected \"renames: OLD -> NEW\""
  expect refusal("renames: x -> x") == "1: the two names are the same"
  expect refusal(each("adds: `x`", "renames: x -> y -> z"))
    == "1: a feature's name can't contain ` or a lone ->"
  expect refusal("adds: \u{1b}[8m") == "1: the line has a control character"
  expect parse("a.txt", "adds: x\nreleases:") fails Problem { .. }
}

test "a fix is quiet only if it says so" {
  plain = parse("a.md", "fixes: #1\nreleases:")
  expect not plain.is_quiet and parse("a.md", "fixes: #1\nquiet: no\nreleases:") == plain
  text = each("quiet: yes\nfixes: #1\nreleases:", "fixes: #1\r\nreleases:\r\nquiet:yes \r\n")
  expect parse("a.md", text) == Fragment { ..plain, is_quiet: true }
}

test "quiet has to be yes or no" {
  expect refusal("quiet: {each("true", "Yes", "NO", "yes no", "yes # A typo")}")
    == "1: expected \"quiet: yes\" or \"quiet: no\""
  expect refusal("quiet:") == "1: \"quiet:\" has nothing after it"
}

test "quiet is given once, among the fields of a fix" {
  field = each("quiet: yes", "quiet: no")
  change = each("adds: x", "removes: x", "renames: x -> y", "undoes: b")
  expect refusal("{field}\n{change}\nreleases:") == "only a fix can have a \"quiet:\" line"
  expect refusal("{field}\n{field}") == "2: \"quiet:\" is given twice"
  expect refusal("fixes: #1\n\n{field}") == "3: \"quiet:\" belongs above the first blank line"
}

test "quiet isn't a field in a step or in code" {
  fragment = parse("a.md", "fixes: #1\nreleases:\nstep: Set:\n  quiet: yes\n\n```\nquiet: yes\n```")
  expect not fragment.is_quiet and fragment.steps == ["Set:\nquiet: yes"]
  expect fragment.description == "```\nquiet: yes\n```"
}

test "damaged text is read or refused, and never panics" (position: u8, inserted: Text) {
  var text = "renames: a -> b\nreleases: 1, 2\n\nWords.\n"
  text.insert(Int(position) % text.size, inserted)
  _ = refusal(text)
}

test "a step goes on over blank lines that lead to an indented fence" {
  text = "adds: x\nstep: Run this:\n\n\n  ```sh\n  app migrate\n  ```\n  Wait.\n\nWords."
  fragment = parse("a.md", "releases:\n{text}")
  expect fragment.steps == ["Run this:\n\n\n```sh\napp migrate\n```\nWait."]
  expect fragment.description == "Words."
}

test "a fence starts the description if it's unindented, or a step isn't the last field" {
  (fields, block) =
    each(("releases:\nstep: Do.", "```\n```"), ("step: Do.\nreleases:", " ```\n ```"))
  fragment = parse("a.md", "adds: x\n{fields}\n\n{block}")
  expect fragment.steps == ["Do."] and fragment.description == block
}

test "a release goes at the end of the field, and every other byte stays" {
  (field, edited) = each(
    ("releases:", "releases: 2.1"),
    ("releases: ", "releases: 2.1"),
    ("releases:  ", "releases: 2.1 "),
    ("releases:\t", "releases: 2.1\t"),
    ("releases: 1.0.1", "releases: 1.0.1, 2.1"),
    ("releases:1 2 ", "releases:1 2, 2.1 "),
    ("releases: 1\u{a0}", "releases: 1, 2.1\u{a0}"),
    ("releases: 1,", "releases: 1, 2.1"),
    ("releases: 1, ", "releases: 1, 2.1"),
  )
  (before, after) = each(
    ("", "\nadds: x\n"),
    ("\u{feff}", "\r\nadds: x\r\n"),
    ("\u{feff}adds: é\r\n", ""),
    ("adds: x\nstep: releases:\r\n  ```\n  releases:\n\n  ```\n", "\r\n\n```\nreleases:\n```\n"),
  )
  expect with_release(before + field + after, "2.1") == before + edited + after
}

test "adding a release changes nothing else that's read from a fragment" (pieces: List<u8>) {
  choices: List<Text> = [" ", ",", "\t", "\u{a0}", "\u{2028}", "1", "é", ":", "releases:", "\r\n"]
  value = pieces.first_items(6).map(piece => copy choices[Int(piece) % choices.size]).join("")
  text = "adds: x\nreleases:{value}"
  fragment = parse("a.md", text) catch _ { return }
  expect parse("a.md", with_release(text, "2.1"))
    == Fragment { ..fragment, releases: fragment.releases + ["2.1"] }
}
