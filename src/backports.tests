// What the reader is told of a bug that their version has a fix for.
import random { Rng }
import server/scenarios { CommandResult, run_command }
import ./guide { Guide, not_carried }
import ./history { History }
import ./main { across_branches, with_branch, with_project }
import ./samples { entries, steps }
import ./timelines { Act, Note, Timeline }

// ## What they aren't told again

test "a backported fix isn't announced again, and is lost until the main line has it" {
  shared = ["fixes: #1; releases: 1.1, 3; ; Fix."]
  separate = ["fixes: #1; releases: 1.1; ; Fix.", "fixes: #1; releases: 3; ; Fix."]
  texts = if each(true, false) { shared[..] } else { separate[..] }
  expect entries(texts, "1", "3") == ["fixed #1 / Fix."]
  expect entries(texts, "1.2", "3") == []
  expect entries(texts, "1.2", "2") == ["lost #1 / Fix. / {not_carried}"]
}

test "a backport's steps aren't asked for again, but a different fix's steps are" {
  backport = "fixes: #1; releases: 1.1; step: Reindex."
  expect steps(["fixes: #1; releases: 1.1, 2; step: Reindex."], "1.1", "2") == []
  expect steps([backport, "fixes: #1; releases: 2; step: Reindex."], "1.1", "2") == []
  expect steps([backport, "fixes: #1; releases: 2; step: Migrate."], "1.1", "2") == ["Migrate."]
}

test "steps are the same if they print the same, so nesting counts and the margin doesn't" {
  backport = "fixes: #1; releases: 1.1; step: Set:;   a:;     b"
  expect steps([backport, "fixes: #1; releases: 2; step: Set:; \ta:; \t  b"], "1.1", "2") == []
  expect steps([backport, "fixes: #1; releases: 2; step: Set:;   a:;   b"], "1.1", "2")
    == ["Set:\na:\nb"]
}

test "a backport's steps are compared with their names filled in" {
  (scope, step, expected) = each(("x", "Check x.", ""), ("y", `Check {new-name}.`, "Check y."))
  fix = "fixes: #1; in: {scope}; releases: 2; step: {step}"
  texts = [
    "adds: x; releases: 1",
    "adds: y; releases: 1",
    `fixes: #1; in: x; releases: 1.1; step: Check {new-name}.`,
    fix[..],
  ]
  expect steps(texts, "1.1", "2").join("") == expected
}

test "a second fix's steps are given again after those of the first one's undo" {
  (first, second) = ("fixes: #1; releases: 1; step: On.", "fixes: #1; releases: 3; step: On.")
  expect steps([first, "undoes: a; releases: 2; step: Off.", second], "1", "3") == ["Off.", "On."]
  expect steps([first, "undoes: a; releases: 2", second], "1", "3") == []
}

// ## A backport's original

const refixed: [(Str, Str)] = [
  ("f", "fixes: #12\nreleases: 1.1\nstep: Run `migrate wide`.\n"),
  ("fb", "fixes: #12\nreleases: 1.0.1\nstep: Run `migrate wide`.\n"),
  ("fu", "undoes: f\nreleases: 1.2\nstep: Run `migrate narrow`.\n\nToo slow.\n"),
  ("g", "fixes: #12\nreleases: 1.2\nstep: Run `index add`.\n"),
]

test "a backport gets the steps of its original's undo" with scenarios {
  stdout = """
    {across_branches}

    ## Steps that you must take

    1. Run `migrate narrow`.
    2. Run `index add`.

    """
  with_project(with_branch, refixed, () => {
    expect run_command("guide p 1.0.1 2.0") == CommandResult { stdout }
  })
}

test "a backport doesn't get the undo of another fix for its bug" with scenarios {
  undo: (Str, Str) = ("gu", "undoes: g\nreleases: 2.0\nstep: Run `index drop`.\n\nToo big.\n")
  stdout = """
    {across_branches}

    ## Steps that you must take

    1. Run `migrate narrow`.

    ## Warning: fixes that you lose

    - **#12**: Reverted in 1.2.
      Too slow.

    """
  with_project(with_branch, refixed + [undo], () => {
    expect run_command("guide p 1.0.1 2.0") == CommandResult { stdout }
  })
}

test "a backport that matches no original gets each undo if it's lost, and none if it's not" {
  texts = [
    "fixes: #1; releases: 1.1; step: Patch.",
    "fixes: #1; releases: 2; step: Widen.",
    "undoes: b; releases: 3; step: Narrow.",
    "fixes: #1; releases: 3; step: Index.",
    "undoes: d; releases: 4; step: Drop.",
  ]
  expect steps(texts, "1.1", "3") == ["Index."]
  expect steps(texts, "1.1", "4") == ["Narrow.", "Drop."]
}

test "a fix that the reader's version carries isn't the original of their backport" {
  texts = [
    "adds: x; releases: 1",
    "fixes: #1; releases: 1; step: Lock x.",
    "undoes: b; releases: 1",
    "fixes: #1; releases: 1.1; step: Lock x.",
    `fixes: #1; in: x; releases: 2; step: Lock {new-name}.`,
    "undoes: e; releases: 3; step: Unlock.",
    "undoes: c; releases: 4",
  ]
  expect steps(texts, "1.1", "4") == ["Unlock.", "Lock x."]
}

// ## Random histories

// These need no model of what a guide says, since they compare it with the guide for someone who
// has the original.

// Note 0 is the backport, in release 1, which is a branch. Each later note has the next release on
// the main line, where the bug is fixed, unfixed and fixed again, by a new fix or an old one.
fn refixed_bug(edit rng: Rng) -> Timeline {
  fix: Act = :fixes(0, none)
  var timeline = Timeline {
    parents: [none, 0, 0],
    notes: [Note { act: fix, releases: [1] }, Note { act: fix, releases: [2] }],
  }

  for _ in 0..30 {
    var next = copy timeline
    act: Act = if rng.below(3) == 0 { fix } else { :undoes(rng.below(timeline.notes.size)) }
    next.parents.push(timeline.parents.size - 1)
    next.notes.push(Note { act, releases: [timeline.parents.size] })
    if next.faults().is_empty() { timeline = next }
  }

  timeline
}

fn guide_for(history: History, from: Size, to: Size) -> Guide {
  guide.between(history, history.state_at(from), history.state_at(to))
}

test "a backport's guide is that of the last release whose fix had the same steps" (seed: u64) {
  var rng = random.new(seed)
  timeline = refixed_bug(edit rng)
  wordings = ["", "step: Widen.", "step: Widen.\nstep: Index."]
  steps = timeline.notes.map(_ => wordings[rng.below(wordings.size)])
  history = timeline.history(id => match timeline.notes[id].act {
    :undoes(_) => "{if rng.below(4) == 0 { "" } else { "step: Do {id}.\n" }}\nReason {id}."
    else => steps[id]
  })

  var with_original: Size? = none
  for to in 2..timeline.parents.size {
    if timeline.fixes(timeline.product(to)).any((_, fix) => steps[fix] == steps[0]) {
      with_original = to
    }

    from = with_original else continue
    expect guide_for(history, 1, to) == guide_for(history, from, to)
  }
}
