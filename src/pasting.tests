// Users paste code from the documents. These tests draw the text that a reader should see, write it
// into a fragment as a maintainer might, and expect it back in every kind of document.
import random { Rng }
import ./documents
import ./history { History }
import ./project { SourceFile }

// Features are added in 2, and 1.1 is on another branch.
const tree = "1\n1.1 follows 1\n2 follows 1"

fn history_of(texts: [Text]) -> History {
  files = List.filled_by(texts.size, id => SourceFile { name: "{id}.md", text: texts[id] })
  History.new(project.parse(tree, files))
}

// Each document that tells of the changes in 2.
fn documents_of(texts: [Text]) -> List<Text> {
  history = history_of(texts)
  notes = documents.all_notes(history)
  [
    documents.upgrade_guide(history, 0, 2),
    documents.upgrade_guide(history, 1, 2),
    documents.release_notes(history, 2),
    notes.by_release[2],
    notes.changelog,
  ]
}

fn pick(edit rng: Rng, choices: [Str]) -> Text { choices[rng.below(choices.size)] }

fn draw_indentation(edit rng: Rng) -> Text {
  pick(edit rng, ["", "", " ", "  ", "    ", "\t", "\t\t", " \t", "\t "])
}

// Some of these look like fields, and some have whitespace that isn't indentation.
fn draw_line(edit rng: Rng) -> Text {
  draw_indentation(edit rng)
    + pick(edit rng, ["server:", "- a", "step: b", "adds: c", "d  e", "f \\ ", "\u{a0}é", "g\t"])
}

fn draw_fenced_block(edit rng: Rng) -> List<Text> {
  fence = pick(edit rng, ["```", "~~~"])
  var lines: List<Text> = [draw_indentation(edit rng) + fence + pick(edit rng, ["", "sh"])]
  for _ in 0..rng.below(5) { lines.push(draw_line(edit rng)) }
  lines + [draw_indentation(edit rng) + fence]
}

// Returns a step's lines as they should be printed, so its later lines share no indentation.
fn draw_step(edit rng: Rng) -> List<Text> {
  loop {
    var lines: List<Text> = ["Do this:"]
    for _ in 0..rng.below(4) {
      lines += if rng.below(2) == 0 { [draw_line(edit rng)] } else { draw_fenced_block(edit rng) }
    }

    is_shared = [" ", "\t"].any(start => lines[1..].all(line => line.starts_with(start)))
    if lines.size == 1 or not is_shared { return lines }
  }
}

fn write_step(edit rng: Rng, lines: [Text]) -> Text {
  margin = pick(edit rng, [" ", "\t"]) + draw_indentation(edit rng)
  var text = "step: {lines[0]}\n"
  for line in lines[1..] { text += "{margin}{line}\n" }
  text
}

fn indented(lines: [Text], indentation: Str) -> Text {
  lines.map(line => "{indentation}{line}\n").join("")
}

test "every document has each step's lines as they were written" (seed: u64) {
  var rng = random.new(seed), fragment = "adds: x\n", expected = "# Steps that you must take\n\n"
  for number in 1..=11 {
    lines = draw_step(edit rng)
    fragment += write_step(edit rng, lines)
    expected += "{number}. {lines[0]}\n"
    expected += indented(lines[1..], if number < 10 { "   " } else { "    " })
  }

  fragment += "releases: 2\n\nWords.\n"
  for document in documents_of([fragment.replace("\n", pick(edit rng, ["\n", "\r\n"]))]) {
    expect document.contains("{expected}\n#")
    expect document.contains("# Added\n\n- `x`: Words.\n")
  }
}
