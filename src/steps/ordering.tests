// Steps come in the order in which they arose, unless they depend on a later one. schedule.tests
// has those that wait for a name.
import random { Rng }
import server/scenarios { CommandResult, run_command }
import ../documents
import ../main { across_branches, up_to_1_4, with_branch, with_project }
import ../samples { steps }
import ../timelines { Act, Note, Timeline }
import ./readers { steps_in }

test "steps are in the order of the releases, and not of the files" {
  texts = [
    "fixes: #1; releases: 3; step: Reindex.; step: Restart.",
    "adds: x; releases: 2; step: Migrate.; step: Restart.",
  ]
  expect steps(texts, "1", "3") == ["Migrate.", "Restart.", "Reindex.", "Restart."]
  expect steps(texts, "2", "3") == ["Reindex.", "Restart."]
  expect steps(texts, "3", "1") == []
}

// ## A feature is added before it's mended or renamed

test "a fix's steps wait for its feature's, whatever their files are called" with scenarios {
  written: [(Str, Str)] = [
    ("fix", "fixes: #12\nin: search\nreleases: 1.1\nstep: Rebuild the index.\n"),
    ("search", "adds: search\nreleases: 1.1\nstep: Create the index.\n"),
  ]
  stdout = """
    # Upgrading from 1.0 to 2.0

    ## Steps that you must take

    1. Create the index.
    2. Rebuild the index.

    ## Added

    - `search`

    ## Fixed

    - **#12**

    """
  with_project(with_branch, written, () => {
    expect run_command("guide p 1.0 2.0") == CommandResult { stdout }
  })
}

test "a feature that landed three times is still added before it's mended" with scenarios {
  written: [(Str, Str)] = [
    ("add", "adds: search\nreleases: 1.0, 1.2, 1.4\nstep: Create the index.\n"),
    ("pull", "undoes: add\nreleases: 1.1, 1.3\n"),
    ("fix", "fixes: #8\nin: search\nreleases: 1.2\nstep: Rebuild the index.\n"),
  ]
  stdout = """
    # Upgrading from 1.1 to 1.4

    ## Steps that you must take

    1. Create the index.
    2. Rebuild the index.

    ## Added

    - `search`

    ## Fixed

    - **#8**

    """
  with_project(up_to_1_4, written, () => {
    expect run_command("guide p 1.1 1.4") == CommandResult { stdout }
  })
}

test "a feature that was out for a while is still set up before it's mended" {
  texts = [
    "adds: x; releases: 2; step: Set up.",
    "fixes: #1; in: x; releases: 3; step: Mend.",
    "undoes: a; releases: 4; step: Clean up.",
    "undoes: c; releases: 5; step: Switch on.",
  ]
  expect steps(texts, "1", "5") == ["Set up.", "Mend.", "Switch on."]
}

test "a fix waits for its feature's return, even in a later release" {
  restoration = "undoes: b; releases: {each("3", "4")}; step: Restore."
  texts = [
    "adds: x; releases: 1",
    "removes: x; releases: 2",
    "fixes: #1; in: x; releases: 3; step: Mend.",
    restoration[..],
  ]
  expect steps(texts, "2", "4") == ["Restore.", "Mend."]
}

test "a fix waits for its feature even if either is undone for a while later on" {
  undo = "undoes: {each("a", "b")}; releases: 3"
  texts = [
    "fixes: #1; in: x; releases: 2; step: Mend.",
    "adds: x; releases: 2; step: Set up.",
    undo[..],
    "undoes: c; releases: 4; step: Switch on.",
  ]
  expect steps(texts, "1", "4") == ["Set up.", "Mend.", "Switch on."]
}

test "an addition that lands again stays ahead of its renames, and of others that take its name" {
  texts = [
    "adds: x; releases: 1, 2, 5; step: Create x.",
    "undoes: a; releases: 1, 3",
    "renames: x -> y; releases: 2; step: x to y.",
    "adds: x; releases: 4; step: Create another x.",
    "renames: x -> z; releases: 5; step: x to z.",
  ]
  expect steps(texts, "1", "5") == ["Create x.", "x to y.", "Create another x.", "x to z."]
}

// One release adds two features and fixes some bugs, with its files in any order.
fn mixed_release(edit rng: Rng) -> Timeline {
  var acts: List<Act> = [:adds(0), :adds(1)]
  for bug in 0..5 {
    acts.push(:fixes(bug, if rng.below(3) == 0 { none } else { rng.below(2) }))
  }

  rng.shuffle(edit acts)
  Timeline { parents: [none, 0], notes: acts.map(act => Note { act, releases: [1] }) }
}

test "each step is the oldest that doesn't mend a feature that's yet to be set up" (seed: u64) {
  var rng = random.new(seed)
  timeline = mixed_release(edit rng)
  var left = timeline.ids().filter(_ => rng.below(5) > 0)
  history = timeline.history(id => if left.has(id) { "step: Work for {id}" } else { "" })
  for step in steps_in(documents.upgrade_guide(history, 0, 1)) {
    next = left.find_where(id => not left.any(other => timeline.scope(id) == other))
      else panic("there are too many steps")
    id = left.remove(next)
    expect step.ends_with(" for {id}")
  }

  expect left == []
}

// ## My fix is undone before its replacement

test "my fix is undone before its replacement, though that landed twice" with scenarios {
  written: [(Str, Str)] = [
    ("old", "fixes: #7\nreleases: 1.0, 1.2\nstep: Create the index on names.\n"),
    ("drop", "undoes: old\nreleases: 1.1, 1.3\nstep: Drop the index.\n"),
    ("new", "fixes: #7\nreleases: 1.1, 1.3\nstep: Create the index on ids.\n"),
    ("back", "undoes: new\nreleases: 1.2\nstep: Drop the index.\n"),
  ]
  stdout = """
    # Upgrading from 1.0 to 1.3

    ## Steps that you must take

    1. Drop the index.
    2. Create the index on ids.

    """
  with_project(up_to_1_4, written, () => {
    expect run_command("guide p 1.0 1.3") == CommandResult { stdout }
  })
}

test "my backport is undone before an older fix is brought back" with scenarios {
  written: [(Str, Str)] = [
    ("f", "fixes: #1\nreleases: 1.1\nstep: Create the index on names.\n"),
    ("f-undo", "undoes: f\nreleases: 1.2\nstep: Drop the index on names.\n"),
    ("g", "fixes: #1\nreleases: 1.2, 1.0.1\nstep: Create the index on ids.\n"),
    ("g-undo", "undoes: g\nreleases: 2.0\nstep: Drop every index.\n"),
    ("redo", "undoes: f-undo\nreleases: 2.0\nstep: Restart the server.\n"),
  ]
  stdout = "{across_branches}\n\n" + """
    ## Steps that you must take

    1. Drop every index.
    2. Create the index on names.
    3. Restart the server.

    """
  with_project(with_branch, written, () => {
    expect run_command("guide p 1.0.1 2.0") == CommandResult { stdout }
  })
}

test "a fix that lands twice waits for my fix's undo, unless a rename would then spoil it" {
  (mend, expected) = each(
    ("Mend.", "x to y. Drop. Mend."),
    ("Mend x.", "Drop. Mend x. x to y."),
    (`Mend {old-name}.`, "Drop. Mend x. x to y."),
  )
  fix = "fixes: #1; in: x; releases: 2, 4; step: {mend}"
  texts = [
    "adds: x; releases: 1",
    "fixes: #1; releases: 1, 3",
    "undoes: b; releases: 2, 4; step: Drop.",
    fix[..],
    "undoes: d; releases: 3",
    "renames: x -> y; releases: 3; step: x to y.",
  ]
  expect steps(texts, "1", "4").join(" ") == expected
}

test "a fix waits for the undo of mine, even if that waits for a name" {
  texts = [
    "adds: x; releases: 1",
    "adds: y; releases: 1",
    "fixes: #1; in: y; releases: 1",
    `undoes: c; releases: 2; step: Drop {new-name}.`,
    "fixes: #1; releases: 2; step: Rebuild.",
    "renames: x -> z; releases: 3; step: x to z.",
    "renames: y -> x; releases: 4; step: y to x.",
  ]
  expect steps(texts, "1", "4") == ["x to z.", "Drop x.", "Rebuild.", "y to x."]
}

test "a fix that waits for an undo in another feature needn't hold up its own feature's rename" {
  texts = [
    "adds: x; releases: 1",
    "adds: y; releases: 1",
    "fixes: #1; in: y; releases: 1",
    `undoes: c; releases: 2; step: Drop {new-name}.`,
    "fixes: #1; in: x; releases: 2; step: Rebuild.",
    "renames: x -> z; releases: 3; step: x to z.",
    "renames: y -> x; releases: 4; step: y to x.",
  ]
  expect steps(texts, "1", "4") == ["x to z.", "Drop x.", "Rebuild.", "y to x."]
}

test "my fix is undone first of all, under my name, if its replacement can't wait for another" {
  texts = [
    "adds: x; releases: 1",
    "fixes: #1; in: x; releases: 1",
    `undoes: b; releases: 2; step: Drop {new-name}.`,
    `renames: x -> t; releases: 2; step: {old-name} to {new-name}.`,
    "adds: y; releases: 3; step: Create y.",
    "fixes: #1; in: y; releases: 3; step: Edit y.",
    "renames: y -> z; releases: 4; step: y to z.",
    `renames: t -> y; releases: 4; step: {old-name} to {new-name}.`,
  ]
  expect steps(texts, "1", "4") == ["Drop x.", "Create y.", "Edit y.", "y to z.", "x to y."]
}

test "my fix is undone first of all if its feature takes a name that the replacement uses" {
  texts = [
    "adds: x; releases: 1",
    "adds: y; releases: 1",
    "fixes: #1; in: x; releases: 1",
    "renames: y -> z; releases: 2; step: y to z.",
    "renames: x -> y; releases: 3; step: x to y.",
    "undoes: c; releases: 4; step: Drop.",
    `fixes: #1; in: z; releases: 4; step: Clear {old-name}.`,
  ]
  expect steps(texts, "1", "4") == ["Drop.", "y to z.", "Clear y.", "x to y."]
}

// ## Random histories

// Some steps do harm unless others come first. These tests look for that harm in every guide, and
// need no model of the order that the rest should come in.

// What a note's step does for the reader.
type Work = sets_up(feature: Int) | mends(bug: Int, feature: Int?) | unmends(bug: Int) | other

fn work_of(timeline: Timeline, id: Int) -> Work {
  (change, is_wanted) = timeline.aim(id)
  match (timeline.notes[change].act, is_wanted) {
    (:adds(_), true) => :sets_up(change)
    (:removes(_), false) =>
      :sets_up(timeline.product(timeline.notes[id].releases[0]).touched[change])
    (:fixes(bug, _), true) => :mends(bug, timeline.scope(change))
    (:fixes(bug, _), false) => :unmends(bug)
    else => :other
  }
}

// Each note has a step that starts with its number. Most use names, so that they may have to wait.
fn draw_step(edit rng: Rng, timeline: Timeline, id: Int) -> Text {
  wordings = ["", "n0 n1 n2 n3", `{old-name}`, `{new-name}`, `{old-name} {new-name}`]
  has_feature = timeline.notes[timeline.aim(id).0].act is not :fixes(_, none)
  "step: <{id}> {wordings[rng.below(if has_feature { wordings.size } else { 2 })]}"
}

// Returns what the steps of each guide do, in order, whichever way it goes.
fn guides_of(seed: u64) -> List<List<Work>> {
  var rng = random.new(seed), guides = List<List<Work>>()
  timeline = Timeline.restless(edit rng)
  works = List.filled_by(timeline.notes.size, id => work_of(timeline, id))
  history = timeline.history(id => draw_step(edit rng, timeline, id))
  for to in 0..timeline.parents.size {
    for from in 0..timeline.parents.size {
      lines = documents.upgrade_guide(history, from, to).lines().map(line => copy line)
      ids = lines.filter_map(line => (try line.cut('<').1).cut('>').0.to_int())
      guides.push(ids.map(id => works[id]))
    }
  }

  guides
}

test "no guide undoes my fix after a step of its replacement" (seed: u64) {
  for works in guides_of(seed) {
    for at, work in works {
      if work is :mends(bug, _) { expect not works[at..].has(:unmends(bug)) }
    }
  }
}

test "no guide mends a feature before a step has set it up, if any does" (seed: u64) {
  for works in guides_of(seed) {
    for at, work in works {
      if work is :mends(_, some(feature)) and works.find(:sets_up(feature)) is some(first) {
        expect first < at
      }
    }
  }
}

test "the guides reach fixes that replace mine, and fixes in new features" {
  guides = List.filled_by(10, seed => guides_of(u64(seed))).flat_map(found => found)
  expect guides.any(works => works.any(work => work is :mends(bug, _) and works.has(:unmends(bug))))
  expect guides.any(
    works => works.any(work => work is :mends(_, some(feature)) and works.has(:sets_up(feature)))
  )
}
