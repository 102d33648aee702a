// Work that came and went leaves no trace in an upgrade's steps or descriptions.
import random
import server/scenarios { CommandResult, run_command }
import ./documents
import ./main { up_to_1_2, with_project }
import ./samples { entries, steps }
import ./timelines { Timeline }

test "work that came and went takes its steps with it" {
  second = "{each("undoes: a", "removes: x")}; releases: 3; step: Clean up."
  texts = [
    "adds: x; releases: 2; step: Set up.",
    second[..],
    "fixes: #1; in: x; releases: 2; step: Mend.",
  ]
  expect steps(texts, "1", "3") == []
  expect steps(texts, "2", "3") == ["Clean up."]
}

test "a second fix that came and went isn't mentioned to those who lose the first" {
  texts = [
    "fixes: #1; releases: 1; ; Cache.",
    "undoes: a; releases: 2; step: Delete the cache.; ; Stale.",
    "fixes: #1; releases: 3; step: Convert.",
    "undoes: c; releases: 4; step: Convert back.; ; Slow.",
  ]
  expect steps(texts, "1", "4") == ["Delete the cache."]
  expect entries(texts, "1", "4") == ["lost #1 / Cache. / Reverted in 2. / Stale."]
}

test "a rename that came and went stays out, and no placeholder gives its name" {
  texts = [
    "adds: x; releases: 2; step: Create x.",
    "renames: x -> t; releases: 3; step: x to t.",
    `fixes: #1; in: t; releases: 3; step: Mend {new-name}.`,
    "undoes: b; releases: 4; step: t to x.",
    "renames: x -> z; releases: 5; step: x to z.",
  ]
  expect steps(texts, "1", "5") == ["Create x.", "Mend x.", "x to z."]
}

test "I get the steps of my fix's undo, and none of a feature that came and went" with scenarios {
  written: [(Str, Str)] = [
    ("cache", "fixes: #3\nreleases: 1.0\n\nSearches are quick again.\n"),
    (
      "cache-undo",
      "undoes: cache\nreleases: 1.1\nstep: Delete the cache.\n\nIt gave stale results.\n",
    ),
    ("themes", "adds: themes\nreleases: 1.1\nstep: Choose a theme.\n"),
    ("themes-fix", "fixes: #4\nin: themes\nreleases: 1.1\nstep: Reload the theme.\n"),
    ("themes-gone", "removes: themes\nreleases: 1.2\nstep: Delete your themes.\n"),
  ]
  stdout = """
    # Upgrading from 1.0 to 1.2

    ## Steps that you must take

    1. Delete the cache.

    ## Warning: fixes that you lose

    - **#3**: Searches are quick again.
      Reverted in 1.1.
      It gave stale results.

    """
  with_project(up_to_1_2, written, () => {
    expect run_command("guide p 1.0 1.2") == CommandResult { stdout }
  })
}

// This needs no model of what a guide should say, so it can't share a mistake with the code.
test "an upgrade has no word of a change that's in effect in neither version" (seed: u64) {
  var rng = random.new(seed)
  timeline = Timeline.sound(edit rng, 200)
  history = timeline.history(id => "step: <{id}>\n\n<{id}>")
  for to in 0..timeline.parents.size {
    target = timeline.product(to)
    for from in history.project.releases.lineage(to) {
      active = timeline.product(from).active.union(target.active)
      guide = documents.upgrade_guide(history, from, to)
      for id in 0..timeline.notes.size {
        if guide.contains("<{id}>") {
          expect target.seen.has(id) and active.has(timeline.aim(id).0)
        }
      }
    }
  }
}
