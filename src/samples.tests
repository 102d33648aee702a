// Short ways to write a project in a test.
import ./problems { Invalid }
import ./project { Project, SourceFile }

// The main line is 1 to 5, and 1.1 and 1.2 are on a maintenance branch of 1.
pub const tree = """
  1
  2 follows 1
  1.1 follows 1
  3 follows 2
  1.2 follows 1.1
  4 follows 3
  5 follows 4
  """

// The fragments are named a, b, c and so on. In their texts, "; " stands for a line break.
pub fn sample(texts: [Str]) -> Project {
  project.parse(tree, List.filled_by(texts.size, index => SourceFile {
    name: "{Char(u8(97 + index))}.md",
    text: texts[index].replace("; ", "\n"),
  }))
}

pub fn messages(invalid: Invalid) -> List<Text> {
  invalid.problems.map(problem => copy problem.describe().trim_prefix("fragments/"))
}
