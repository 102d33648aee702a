// Saving a cut, whatever fails, and whatever else is running.
import file_details
import sim
import system
import server/scenarios {
  CommandResult, check_all_or_nothing, check_concurrent, main_host, read_file, run_command,
  write_file,
}
import ./cutting { after_main_cut, backport_cut, main_cut, main_notes, maintained, waiting }
import ./main { project_files, refusal, with_project }

// ## Failures

fn readings(dir: Str) -> List<CommandResult?> {
  commands: List<Text> = ["check {dir}", "notes {dir}", "notes {dir} 2.1", "guide {dir} 1.0.1 2.1"]
  commands.map(command => reading(command))
}

// Returns none if the command refuses a fragment that lists 2.1 too early.
fn reading(command: Str) -> CommandResult? {
  outcome = run_command(command)
  is_early = outcome.exit_code == 1
    and outcome.stdout == ""
    and outcome.stderr.lines().all(line => line.ends_with(".md: 2.1 isn't in releases.txt"))
  if is_early { none } else { outcome }
}

// Between the first fragment and releases.txt, it's only a draft that can show the state.
test "a cut that's stopped is finished by the same command, even if that's stopped too"
    with scenarios {
  set_time_limit(120s)
  with_project(maintained, waiting, () => {
    check_all_or_nothing(main_cut, reads: [main_cut.replace("cut", "draft")])
  })
}

test "whatever stops a cut, no text is lost and no half of a release is shown" with scenarios {
  with_project(maintained, waiting, () => {
    before = project_files()
    after = after_main_cut(before)
    for path, text in after { write_file("whole/{path}", text) }
    (read_before, read_after) = (readings("p"), readings("whole/p"))
    exit_code = simulate(() => run_command(main_cut).exit_code)

    // If the last sync failed, a power cut may yet take the whole release back between two
    // readings.
    for path, text in before {
      expect read_file(path) == text or read_file(path) == after[path]
    }

    for at, outcome in readings("p") {
      expect outcome == read_after[at]
        or (exit_code != 0 and (outcome is none or outcome == read_before[at]))
    }

    if read_file("p/releases.txt") != after["p/releases.txt"] {
      expect exit_code != 0
      expect run_command(main_cut) == CommandResult { stdout: main_notes }
    }

    expect project_files() == after
  })
}

fn set_mode(path: Str, mode: Int) {
  main_host().run_function(() => file_details.chmod(system.any_path(path), mode))
}

test "a write that fails gives exit code 3, and prints no notes" with scenarios {
  with_project(maintained, waiting, () => {
    after = after_main_cut(project_files())
    path = each("p/fragments/leap.md", "p/fragments/rows.md", "p/releases.txt")
    set_mode(path, 0o444)
    expect run_command(main_cut) == refusal(3, "{path}: access is denied")
    set_mode(path, 0o644)
    expect run_command(main_cut) == CommandResult { stdout: main_notes }
    expect project_files() == after
  })
}

// ## Other commands, and other edits

test "two cuts at once take turns" with scenarios {
  with_project(maintained, waiting, () => {
    check_concurrent(main_cut, each(backport_cut, main_cut))
  })
}

test "a command that's overtaken by a cut shows all of the release, or none of it" with scenarios {
  with_project(maintained, waiting, () => {
    before = reading("notes p")
    operation = each(1..=20)
    (meanwhile, cut) = sim.pause_at_file_operation(
      operation,
      1m,
      () => reading("notes p"),
      _ => run_command(main_cut),
    )

    if operation == 20 { expect cut is none }  // So no operation was left out.
    expect meanwhile is none or meanwhile == before or meanwhile == reading("notes p")
  })
}

test "a cut doesn't overwrite what I save after it has read the files" with scenarios {
  with_project(maintained, waiting, () => {
    edited = "fixes: #12\nin: export\nreleases:\n\nBetter words.\n"
    (outcome, _) = sim.pause_at_file_operation(
      30,
      1m,
      () => run_command(main_cut),
      _ => write_file("p/fragments/rows.md", edited),
    )

    expect outcome.exit_code == 3 and outcome.stderr.contains("rows.md")
    expect read_file("p/fragments/rows.md") == edited
    expect run_command(main_cut).stdout.ends_with("- **#12**: Better words.\n")
  })
}
