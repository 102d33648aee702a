// Short ways to write a project in a test, and to read its guides.
import ./guide { Guide }
import ./history { History }
import ./problems { Invalid }
import ./project { Project, SourceFile }

// The main line is 1 to 5, and 1.1 and 1.2 are on a maintenance branch of 1.
pub const tree = """
  1
  2 follows 1
  1.1 follows 1
  3 follows 2
  1.2 follows 1.1
  4 follows 3
  5 follows 4
  """

// The fragments are named a, b, c and so on. In their texts, "; " stands for a line break.
pub fn sample(texts: [Str]) -> Project {
  project.parse(tree, List.filled_by(texts.size, index => SourceFile {
    name: "{Char(u8(97 + index))}.md",
    text: texts[index].replace("; ", "\n"),
  }))
}

pub fn messages(invalid: Invalid) -> List<Text> {
  invalid.problems.map(problem => copy problem.describe().trim_prefix("fragments/"))
}

pub fn guide_for(texts: [Str], from: Str, to: Str) -> Guide {
  history = History.new(sample(texts))
  (some(start), some(target)) = (
    history.project.releases.find(from),
    history.project.releases.find(to),
  ) else panic("no such release")
  guide.between(history, history.state_at(start), history.state_at(target))
}

pub fn steps(texts: [Str], from: Str, to: Str) -> List<Text> { guide_for(texts, from, to).steps }

// The features x and y are there from the start, and each of these changes has a step.
pub fn handover_steps(changes: [Str]) -> List<Text> {
  texts = changes.map(change => {
    step = match change.cut(':').0 {
      "adds" => `Set up {new-name}.`
      "removes" => `Drop {old-name}.`
      else => `{old-name} to {new-name}.`
    }

    if change.contains("step:") {
      "releases: 2; {change}"
    } else {
      "releases: 2; {change}; step: {step}"
    }
  })

  steps(["adds: x; releases: 1", "adds: y; releases: 1"] + texts.map(text => text[..]), "1", "2")
}

// Writes each entry on a line, with a slash before each of its paragraphs.
pub fn entries(texts: [Str], from: Str, to: Str) -> List<Text> {
  guide_for(texts, from, to).entries.map(entry => {
    heading = match entry.difference {
      :lost(bug) => "lost {bug}"
      :removed(_, name) => "removed {name}"
      :renamed(_, old_name, new_name) => "renamed {old_name} {new_name}"
      :added(_, name) => "added {name}"
      :fixed(bug) => "fixed {bug}"
    }

    ([heading] + entry.paragraphs).join(" / ")
  })
}
