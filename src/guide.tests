// A guide's entries. The tests of its steps are in steps/.
import server/scenarios { CommandResult, run_command }
import ./main { up_to_1_2, with_project }
import ./samples { entries }

pub const not_carried = "It came in 1.1, and never reached the version that you're moving to."

// ## Features

test "renames fold together, and work that came and went is dropped" {
  texts = [
    "adds: x; releases: 2; ; New.",
    "renames: x -> y; releases: 3; ; To y.",
    "renames: y -> z; releases: 4; ; From y.",
    "removes: z; releases: 5; ; Unused.",
  ]
  expect entries(texts, "2", "3") == ["renamed x y / To y."]
  expect entries(texts, "2", "4") == ["renamed x z"]
  expect entries(texts, "4", "2") == ["renamed z x"]
  expect entries(texts, "1", "4") == ["added z / New."]
  expect entries(texts, "2", "5") == ["removed x / Unused."]
  expect entries(texts, "1", "5") == []
}

test "a feature that's only on the starting branch is removed" {
  expect entries(["adds: x; releases: 1.1"], "1.2", "2") == ["removed x / {not_carried}"]
}

test "two fragments that add one name make two features" {
  texts = ["adds: x; releases: 1.1", "adds: x; releases: 2"]
  expect entries(texts, "1.1", "2") == ["removed x / {not_carried}", "added x"]
}

test "an undo is only explained to those whom it affects" {
  redone = [
    "adds: x; releases: 2; ; New.",
    "undoes: a; releases: 3; ; Broken.",
    "undoes: b; releases: 4; ; Back.",
  ]
  expect entries(redone, "2", "3") == ["removed x / Reverted in 3. / Broken."]
  expect entries(redone, "3", "4") == ["added x / New. / Back."]
  expect entries(redone, "1", "4") == ["added x / New."]
  expect entries(redone, "2", "4") == []

  restored = [
    "adds: x; releases: 1; ; New.",
    "removes: x; releases: 2",
    "undoes: b; releases: 3; ; Missed.",
  ]
  expect entries(restored, "2", "3") == ["added x / New. / Restored in 3. / Missed."]
  expect entries(restored, "1", "3") == []
}

// ## Fixes

test "a fix that was reverted is lost, with the reason" {
  texts = [
    "fixes: #1; releases: 2; ; Fix.",
    "undoes: a; releases: 3; ; Slow.",
    "fixes: #1; releases: 1.1; ; Backport.",
    "fixes: #1; releases: 4; ; Better.",
  ]
  expect entries(texts, "2", "3") == ["lost #1 / Fix. / Reverted in 3. / Slow."]
  expect entries(texts, "1.1", "3") == ["lost #1 / Backport. / Reverted in 3. / Slow."]
  expect entries(texts, "1", "3") == [] and entries(texts, "2", "4") == []
  expect entries(texts, "1", "4") == ["fixed #1 / Better."]
}

test "a fix comes and goes with its feature" {
  texts = [
    "adds: x; releases: 2",
    "fixes: #1; in: x; releases: 3",
    "renames: x -> y; releases: 4",
    "removes: y; releases: 5",
  ]
  expect entries(texts, "2", "4") == ["renamed x y", "fixed #1"]
  expect entries(texts, "1", "5") == []
  expect entries(texts, each("2", "3"), "5") == ["removed x"]
}

test "a lost fix is called out even if its feature goes too" {
  texts = ["adds: x; releases: 1", "fixes: #1; in: x; releases: 1.1", "removes: x; releases: 2"]
  expect entries(texts, "1.1", "2") == ["removed x", "lost #1 / {not_carried}"]
}

test "an undo names the feature of the fix that it undoes, whatever a backport says" {
  texts = [
    "adds: x; releases: 1",
    "fixes: #1; releases: 1.1",
    "fixes: #1; in: x; releases: 2",
    `undoes: c; releases: 3; ; It slowed {new-name}.`,
  ]
  expect entries(texts, "1.1", "3") == ["lost #1 / Reverted in 3. / It slowed x."]
}

// ## Both

test "the oldest feature or fix is listed first" {
  texts = [
    "adds: w; releases: 2",
    "fixes: #1; releases: 2",
    "adds: x; releases: 2",
    "fixes: #2; releases: 2",
    "adds: y; releases: 2",
    "removes: w; releases: 2",
  ]
  (from, to) = each(("1", "2"), ("2", "1"))
  expect entries(texts, from, to).map(entry => copy entry.words().list()[1])
    == ["#1", "x", "#2", "y"]
}

test "a downgrade warns of the fixes that I lose, and reverses the renames" with scenarios {
  written: [(Str, Str)] = [
    ("dump", "adds: dump\nreleases: 1.0\n"),
    (
      "rename",
      "renames: dump -> export\nreleases: 1.1\nstep: Change \{old-name} to \{new-name}.\n",
    ),
    ("tags", "adds: tags\nreleases: 1.2\n\nGroups entries.\n"),
    ("dates", "fixes: #5\nreleases: 1.2\n\nDates sort properly.\n"),
  ]
  stdout = """
    # Downgrading from 1.2 to 1.0

    ## Warning: fixes that you lose

    - **#5**: Dates sort properly.
      It came in 1.2, and never reached the version that you're moving to.

    ## Removed

    - `tags`: It came in 1.2, and never reached the version that you're moving to.

    ## Renamed

    - `export` is now `dump`

    """
  with_project(up_to_1_2, written, () => {
    expect run_command("guide p 1.2 1.0") == CommandResult { stdout }
  })
}
