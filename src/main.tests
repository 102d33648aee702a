// These tests run the real main on a simulated machine.
import server/scenarios { CommandResult, run_command, write_file }

const files: [(Str, [u8])] = [
  ("p/releases.txt", "\u{feff}1.0\n1.0.1 follows 1.0\n2.0 follows 1.0\n"),
  ("p/fragments/.gitkeep", ""),
  ("p/fragments/crash.md", "fixes: #1\nreleases: 1.0.1\n\nNo crash.\n"),
  ("p/fragments/export.md", "adds: export\nreleases: 2.0\n"),
]

fn with_project(scene: fn()) { scenarios.run(main, autostart: false, files: files, scene) }

test "check reports each kind of failure with its own exit code" with scenarios {
  with_project(() => {
    expect run_command("check p")
      == CommandResult { stdout: "No mistakes in 3 releases and 2 fragments.\n" }
    expect run_command("check").exit_code == 2
    expect run_command("check q") == CommandResult {
      exit_code: 3,
      stderr: "relnotes: q/releases.txt: no such file or folder\n",
    }

    write_file("p/releases.txt", "1.0\n2.0\n")
    expect run_command("check p") == CommandResult {
      exit_code: 1,
      stderr: "relnotes: releases.txt:2: say which release 2.0 follows\n",
    }
  })
}
