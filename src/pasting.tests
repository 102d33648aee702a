// Users paste code from the documents. These tests draw the text that a reader should see, write it
// into a fragment as a maintainer might, and expect it back in every kind of document.
import random { Rng }
import ./documents
import ./history { History }
import ./problems { Invalid }
import ./project { SourceFile }

// The changes are made in 2, and 1.1 is on another branch.
const tree = "1\n1.1 follows 1\n2 follows 1"

fn history_of(texts: [Text]) -> History {
  files = List.filled_by(texts.size, id => SourceFile { name: "{id}.md", text: texts[id] })
  History.new(project.parse(tree, files))
}

// Each document that tells of the changes in 2.
fn documents_of(texts: [Text]) -> List<Text> {
  history = history_of(texts)
  notes = documents.all_notes(history)
  [
    documents.upgrade_guide(history, 0, 2),
    documents.upgrade_guide(history, 1, 2),
    documents.release_notes(history, 2),
    notes.by_release[2],
    notes.changelog,
  ]
}

fn section(document: Str, title: Str) -> Text {
  rest = document.cut_text("# {title}\n\n").1 else panic("the section is missing")
  rest.cut_text("\n#").0
}

fn pick(edit rng: Rng, choices: [Str]) -> Text { choices[rng.below(choices.size)] }

fn draw_indentation(edit rng: Rng) -> Text {
  pick(edit rng, ["", "", " ", "  ", "    ", "\t", "\t\t", " \t", "\t "])
}

// Some of these look like fields, and some have whitespace that isn't indentation.
fn draw_line(edit rng: Rng) -> Text {
  draw_indentation(edit rng)
    + pick(edit rng, ["server:", "- a", "step: b", "adds: c", "d  e", "f \\ ", "\u{a0}é", "g\t"])
}

// Outside a block, these open none.
fn draw_prose(edit rng: Rng) -> Text {
  draw_indentation(edit rng) + pick(edit rng, ["``", "~~ a", "```a```", "```` `", "a ```", "~`~"])
}

// Only the last line closes it, though others come close.
fn draw_fenced_block(edit rng: Rng) -> List<Text> {
  (mark, other) = if rng.below(2) == 0 { ("`", "~") } else { ("~", "`") }
  fence = mark.repeat(3 + rng.below(3))
  near_misses = [fence[1..], other.repeat(6), "{fence}sh", "{fence} {fence}", "a{fence}"]
  info = pick(edit rng, ["", "sh", " a {other}"])

  var lines: List<Text> = [draw_indentation(edit rng) + fence + info]
  for _ in 0..rng.below(6) {
    lines.push(match rng.below(3) {
      0 => ""
      1 => draw_indentation(edit rng) + pick(edit rng, near_misses)
      else => draw_line(edit rng)
    })
  }

  lines + [draw_indentation(edit rng) + fence + pick(edit rng, ["", mark, " "])]
}

fn draw_gap(edit rng: Rng) -> List<Text> { List<Text>.filled(rng.below(3), "") }

// Returns a step's lines as they should be printed, so its later lines share no indentation.
fn draw_step(edit rng: Rng) -> List<Text> {
  loop {
    var lines: List<Text> = if rng.below(4) == 0 { draw_fenced_block(edit rng) } else { ["Do:"] }
    lines[0] = lines[0].trim()
    for _ in 0..rng.below(4) {
      match rng.below(4) {
        0 => lines.push(draw_line(edit rng))
        1 => lines.push(draw_prose(edit rng))
        else => lines += draw_gap(edit rng) + draw_fenced_block(edit rng)
      }
    }

    later = lines[1..].filter(line => not line.is_empty())
    is_shared = [" ", "\t"].any(start => later.all(line => line.starts_with(start)))
    if later.is_empty() or not is_shared { return lines }
  }
}

fn write_step(edit rng: Rng, lines: [Text]) -> Text {
  margin = pick(edit rng, [" ", "\t"]) + draw_indentation(edit rng)
  var text = "step: {lines[0]}\n"
  for line in lines[1..] {
    text += if line.is_empty() { "{draw_indentation(edit rng)}\n" } else { "{margin}{line}\n" }
  }

  text
}

fn indented(lines: [Text], indentation: Str) -> Text {
  lines.map(line => if line.is_empty() { "\n" } else { "{indentation}{line}\n" }).join("")
}

test "every document has each step's lines as they were written" (seed: u64) {
  var rng = random.new(seed), fragment = "adds: x\n", expected = ""
  for number in 1..=11 {
    lines = draw_step(edit rng)
    fragment += write_step(edit rng, lines)
    expected += "{number}. {lines[0]}\n"
    expected += indented(lines[1..], if number < 10 { "   " } else { "    " })
  }

  // Whether a field or the description comes next, the description has nothing of the steps.
  fragment = if rng.below(2) == 0 { "releases: 2\n{fragment}" } else { "{fragment}releases: 2\n" }
  fragment += "\nWords.\n"
  for document in documents_of([fragment.replace("\n", pick(edit rng, ["\n", "\r\n"]))]) {
    expect section(document, "Steps that you must take") == expected
    expect section(document, "Added") == "- `x`: Words.\n"
  }
}

test "a block that's cut short is refused at its opening fence, whatever follows" (seed: u64) {
  var rng = random.new(seed)
  before = "adds: x\nreleases: 2\n" + write_step(edit rng, draw_step(edit rng))
  var lead: List<Text> = if rng.below(2) == 0 { [] } else { ["Do:", draw_line(edit rng)] }
  if not lead.is_empty() { lead += draw_gap(edit rng) }
  block = draw_fenced_block(edit rng)
  opening_line = before.count("\n") + lead.size + 1

  for kept in 1..block.size {
    step = write_step(edit rng, lead + block[..kept])
    rest = write_step(edit rng, ["More:"] + block[kept..])
    for after in ["", "\n", "\nWords.\n", "{block[block.size - 1].trim()}\n", rest] {
      expect refused_lines(before + step + after) == [opening_line]
    }
  }
}

fn refused_lines(fragment: Str) -> List<Int> {
  _ = history_of([fragment]) catch Invalid(invalid) {
    return invalid.problems.filter_map(problem => problem.line)
  }

  []
}

// A description's block opens and closes after at most three spaces, so a fence that's indented
// further is part of its code. No whitespace ends a description.
fn draw_described_block(edit rng: Rng) -> List<Text> {
  var lines = draw_fenced_block(edit rng)
  lines[0] = " ".repeat(rng.below(4)) + lines[0].trim_start()
  last = lines.pop() else panic("a block has two fences")
  closing = last.trim()
  if rng.below(2) == 0 {
    lines.push(pick(edit rng, ["    ", "      ", "\t", "  \t"]) + closing)
  }

  lines + [" ".repeat(rng.below(4)) + closing]
}

test "a description is refused just for an open fence, or a field outside one" (seed: u64) {
  var rng = random.new(seed)
  no_fence = pick(edit rng, ["    ```", "\t~~~", "  \t```", "```a```", "a ~~~"])
  before = "adds: x\nreleases: 2\n\n" + indented(draw_described_block(edit rng) + [no_fence], "")
  next_line = before.count("\n") + 1
  block = draw_described_block(edit rng)
  expect refused_lines(before + indented(block, "")) == []
  expect refused_lines(before + "step: 5\n") == [next_line]
  for kept in 1..block.size {
    expect refused_lines(before + indented(block[..kept], "")) == [next_line]
  }
}

fn draw_code(edit rng: Rng) -> List<Text> {
  if rng.below(4) == 0 { return draw_described_block(edit rng) }

  margin = pick(edit rng, ["    ", "     ", "        ", "\t", "  \t"])
  var lines = List<Text>()
  for _ in 0..rng.below(4) {
    lines.push(margin + draw_line(edit rng))
    if rng.below(3) == 0 { lines.push("") }
  }

  lines + ["{margin}{draw_indentation(edit rng)}end"]
}

// Each way for a description to reach a document: an earlier fragment, the fields of the described
// one, the section that it's printed in, and the bullet's text before it.
const described_changes: [(Str, Str, Str, Str)] = [
  ("adds: y", "adds: x", "Added", "- `x`"),
  ("adds: y", "fixes: #1", "Fixed", "- **#1**"),
  ("adds: y", "renames: y -> x", "Renamed", "- `y` is now `x`"),
  ("adds: y", "removes: y", "Removed", "- `y`"),
  ("adds: y", "undoes: 0", "Removed", "- `y`: Reverted in 2."),
  ("fixes: #1", "undoes: 0", "Warning: fixes that you lose", "- **#1**: Reverted in 2."),
]

test "every document has a description's code as it was written, apart from prose" (seed: u64) {
  var rng = random.new(seed)
  for (earlier, fields, title, label) in described_changes {
    has_lead = rng.below(3) == 0
    var lines = draw_code(edit rng)
    if rng.below(2) == 0 { lines += ["", "Words."] }

    gap = pick(edit rng, ["\n", "\n\n", "     \n", "\n\t\n", "\u{a0}\n"])
    lead = if has_lead { "Try:\n\n" } else { "" }
    fragment = "{fields}\nreleases: 2\n{gap}{lead}{indented(lines, "")}{pick(edit rng, ["", "\n"])}"

    run_on = if not has_lead { "" } else if label.ends_with(".") { "\n  Try:" } else { ": Try:" }
    for document in documents_of(["{earlier}\nreleases: 1", fragment]) {
      expect section(document, title) == "{label}{run_on}\n\n{indented(lines, "  ")}"
    }
  }
}

test "a description that starts with a heading is laid out like one that starts with a list" {
  (count, after) = (each(1..=7), each(" Title", "Title", " ", "\tTitle"))
  start = "#".repeat(count) + after
  is_heading = count <= 6 and after.starts_with(" ")

  for (earlier, fields, _, _) in described_changes {
    (before, described) = ("{earlier}\nreleases: 1", "{fields}\nreleases: 2\n\n")
    alike = if is_heading { "- <>" } else { "<>" }
    expect documents_of([before, "{described}{start}\nWords."])
      == documents_of([before, "{described}{alike}\nWords."])
        .map(document => document.replace(alike, start))
  }
}

test "what a guide adds to a description never runs on from its code" (seed: u64) {
  var rng = random.new(seed)
  lines = draw_code(edit rng)
  history = history_of(["fixes: #1\nreleases: 1.1\n\n{indented(lines, "")}"])
  expect section(documents.upgrade_guide(history, 1, 2), "Warning: fixes that you lose")
    .starts_with("- **#1**\n\n{indented(lines, "  ")}\n  It came in 1.1")
}

test "what's meant to go on from a quiet fix's step is printed, or else refused" (seed: u64) {
  var rng = random.new(seed)
  step = write_step(edit rng, draw_step(edit rng))
  gap = pick(edit rng, ["\n", "\n\n", "  \n"])
  code = if rng.below(3) == 0 {
    [pick(edit rng, [" ", "   "]) + "end"]
  } else {
    draw_code(edit rng)
  }

  rest = "{gap}{indented(code, "")}"
  fragment = "fixes: #1\nquiet: yes\nreleases: 2\n{step}{rest}"
  if refused_lines(fragment).is_empty() {
    for document in documents_of([fragment]) {
      expect code.all(line => document.contains(line.trim()))
    }
  }

  // Nothing is mistaken for a part of the step in these.
  for sound in [
    "fixes: #1\nquiet: yes\nreleases: 2\n{step}{gap}Words.\n{rest}",
    "fixes: #1\nquiet: yes\n{step}releases: 2\n{rest}",
    "fixes: #1\nquiet: no\nreleases: 2\nstep: Do:\n{gap}    end\n",
  ] {
    expect refused_lines(sound) == []
  }
}
