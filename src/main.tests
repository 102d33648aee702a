// Runs the real main on a simulated machine. This file has the way to do that, which the other
// tests share, and the tests of the commands themselves. cutting.tests has those of `draft` and
// `cut`.
import file_details
import server/scenarios {
  CommandResult, check_concurrent, main_host, read_file, run_command, write_file,
}

// Runs the scene on a machine whose folder p has this releases.txt, and these fragments, each with
// its name and text.
pub fn with_project(tree: Str, written: [(Str, Str)], scene: fn()) {
  paths = written.map(((name, _)) => "p/fragments/{name}.md")
  var files: List<(Str, [u8])> = [("p/releases.txt", tree), ("p/fragments/.gitkeep", "")]
  for at, (_, text) in written { files.push((paths[at], text)) }
  scenarios.run(main, autostart: false, files: files, scene)
}

// Every file in the project, hidden ones included, with its text.
pub fn project_files() -> Map<Text, Text> {
  var found = Map<Text, Text>()
  main_host().edit_disk(disk => {
    for path, contents in disk.files {
      if path.starts_with("p/") { found[path] = contents.utf8_lossy() }
    }
  })

  found
}

// Runs a command that mustn't change any file.
pub fn run_unchanging(command: Str) -> CommandResult {
  before = project_files()
  outcome = run_command(command)
  expect not before.is_empty() and project_files() == before
  outcome
}

pub fn refusal(exit_code: Int, message: Str) -> CommandResult {
  CommandResult { exit_code, stderr: "relnotes: {message}\n" }
}

// Some texts for releases.txt.
pub const up_to_1_2 = "1.0\n1.1 follows 1.0\n1.2 follows 1.1\n"
pub const up_to_1_4 = "1.0\n1.1 follows 1.0\n1.2 follows 1.1\n1.3 follows 1.2\n1.4 follows 1.3\n"
pub const up_to_2_0 = "1.0\n1.1 follows 1.0\n2.0 follows 1.1\n"

pub const with_branch =
  "1.0\n1.1 follows 1.0\n1.2 follows 1.1\n2.0 follows 1.2\n1.0.1 follows 1.0\n"

pub const two_branches = "\u{feff}1.0\n1.0.1 follows 1.0\n2.0 follows 1.0\n"

pub const across_branches = """
  # Moving from 1.0.1 to 2.0

  These versions are on different branches, which parted after 1.0.
  """

pub const crash_and_export: [(Str, Str)] = [
  ("crash", "fixes: #1\nreleases: 1.0.1\n\nNo crash.\n"),
  ("export", "adds: export\nreleases: 2.0\n"),
]

// ## check, guide and notes

test "check reports each kind of failure with its own exit code" with scenarios {
  with_project(two_branches, crash_and_export, () => {
    expect run_command("check p")
      == CommandResult { stdout: "No mistakes in 3 releases and 2 fragments.\n" }
    expect run_command("check").exit_code == 2
    expect run_command("check q") == refusal(3, "q/releases.txt: no such file or folder")

    write_file("p/releases.txt", "1.0\n2.0\n")
    expect run_command("check p") == refusal(1, "releases.txt:2: say which release 2.0 follows")
  })
}

test "guide prints the net change in any direction" with scenarios {
  with_project(two_branches, crash_and_export, () => {
    expect run_command("guide p 1.0 2.0")
      == CommandResult { stdout: "# Upgrading from 1.0 to 2.0\n\n## Added\n\n- `export`\n" }
    expect run_command("guide p 2.0 2.0").stdout == "# Upgrading from 2.0 to 2.0\n\nNo changes.\n"
    expect run_command("guide p 2.0 1.0").stdout
      .starts_with("# Downgrading from 2.0 to 1.0\n\n## Removed\n\n- `export`")
    expect run_command("guide p 1.0.1 2.0").stdout == """
      # Moving from 1.0.1 to 2.0

      These versions are on different branches, which parted after 1.0.

      ## Warning: fixes that you lose

      - **#1**: No crash.
        It came in 1.0.1, and never reached the version that you're moving to.

      ## Added

      - `export`

      """
    expect run_command("guide p 1.0 3.0") == refusal(2, "3.0 isn't in releases.txt")
  })
}

test "notes prints one release, or all of them" with scenarios {
  with_project(two_branches, crash_and_export, () => {
    expect run_command("notes p 2.0")
      == CommandResult { stdout: "# 2.0\n\nFollows 1.0.\n\n## Added\n\n- `export`\n" }
    expect run_command("notes p 1.0").stdout == "# 1.0\n\nNo changes.\n"
    expect run_command("notes p 3.0").exit_code == 2
    expect run_command("notes p").stdout == """
      # Release notes

      ## 2.0

      Follows 1.0.

      ### Added

      - `export`

      ## 1.0.1

      Follows 1.0.

      ### Fixed

      - **#1**: No crash.

      ## 1.0

      No changes.

      """
  })
}

test "a mistake on another branch stops a release's notes" with scenarios {
  written: [(Str, Str)] = [
    ("tags", "adds: tags\nreleases: 1.1\n"),
    ("labels", "renames: tags -> labels\nreleases: 1.2, 1.0.1\n"),
  ]
  with_project(up_to_1_2 + "1.0.1 follows 1.0\n", written, () => {
    expect run_command("notes p 1.2")
      == refusal(1, "fragments/labels.md: in 1.0.1, no feature is called `tags`")
  })
}

// ## build

const build_command = "build p --out o --guide 1.0.1 2.0 --guide 1.0 2.0"

// Each file that `build_command` writes, and the command that prints the same text.
const built_files: [(Str, Str)] = [
  ("o/CHANGELOG.md", "notes p"),
  ("o/1.0/notes.md", "notes p 1.0"),
  ("o/1.0.1/notes.md", "notes p 1.0.1"),
  ("o/2.0/notes.md", "notes p 2.0"),
  ("o/2.0/from-1.0.md", "guide p 1.0 2.0"),
  ("o/2.0/from-1.0.1.md", "guide p 1.0.1 2.0"),
]

test "build writes the notes for every release, and the requested guides" with scenarios {
  with_project(two_branches, crash_and_export, () => {
    expect run_command(build_command) == CommandResult {}
    for (file, command) in built_files { expect read_file(file) == run_command(command).stdout }
  })
}

test "build writes nothing after a mistake, and never among the fragments" with scenarios {
  with_project(two_branches, crash_and_export, () => {
    expect run_command("build p --out o --guide 1.0 3.0").exit_code == 2
    expect run_command("build p --out p/fragments")
      == refusal(2, "--out can't be in the folder of fragments")

    write_file("p/fragments/bad.md", "removes: import\nreleases: 2.0\n")
    expect run_command(build_command)
      == refusal(1, "fragments/bad.md: in 2.0, no feature is called `import`")

    expect read_file("o/1.0/notes.md") is none and read_file("p/fragments/CHANGELOG.md") is none
  })
}

test "build refuses a guide to a release that doesn't exist" with scenarios {
  written: [(Str, Str)] = [("tags", "adds: tags\nreleases: 1.1\n")]
  with_project(up_to_1_2, written, () => {
    expect run_command("build p --out site --guide 1.0 3.0")
      == refusal(2, "3.0 isn't in releases.txt")
  })
}

fn make_link(target: Str, at: Str) {
  main_host().run_function(() => {
    io.make_folders(system.any_path(at.cut_last('/').0))
    file_details.make_symlink(system.any_path(target), system.any_path(at))
  })
}

test "build doesn't overwrite releases.txt through a link" with scenarios {
  with_project(two_branches, crash_and_export, () => {
    make_link("releases.txt", "p/CHANGELOG.md")
    expect run_unchanging("build p --out p")
      == refusal(2, "p/CHANGELOG.md is a link, so it can't be written")
  })
}

test "whatever fails, each file is whole or missing, and success means all are there"
    with scenarios {
  with_project(two_branches, crash_and_export, () => {
    var exit_code = 1
    simulate(() => { exit_code = run_command(build_command).exit_code })
    for (file, command) in built_files {
      written = read_file(file)
      expect written == run_command(command).stdout or (written is none and exit_code != 0)
    }
  })
}

test "two builds can write to one folder at once" with scenarios {
  with_project(two_branches, crash_and_export, () => {
    check_concurrent(build_command, "build p --out o --guide 2.0 1.0")
  })
}
