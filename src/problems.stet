// Mistakes in the maintainers' files, or on the command line.

// `file` is relative to the project's folder. A mistake in the file as a whole has no line.
pub data Problem { file: Text, line: Int? = none, message: Text }

// The failure of anything that reads those files. It holds every mistake that was found.
pub data Invalid { problems: List<Problem> }

pub fn Problem.describe(self) -> Text {
  if @line is some(line) { "{@file}:{line}: {@message}" } else { "{@file}: {@message}" }
}

// A command line that can be read, but asks for something impossible.
pub data BadRequest { message: Text }
