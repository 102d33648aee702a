// Some steps do harm unless others come first. These tests look for that harm in every guide, and
// need no model of the order that the rest should come in.
import random { Rng }
import ./documents
import ./timelines { Timeline }

// What a note's step does for the reader.
type Work = sets_up(feature: Int) | mends(bug: Int, feature: Int?) | unmends(bug: Int) | other

fn work_of(timeline: Timeline, id: Int) -> Work {
  (change, is_wanted) = timeline.aim(id)
  match (timeline.notes[change].act, is_wanted) {
    (:adds(_), true) => :sets_up(change)
    (:removes(_), false) =>
      :sets_up(timeline.product(timeline.notes[id].releases[0]).touched[change])
    (:fixes(bug, _), true) => :mends(bug, timeline.scope(change))
    (:fixes(bug, _), false) => :unmends(bug)
    else => :other
  }
}

// Each note has a step that starts with its number. Most use names, so that they may have to wait.
fn draw_step(edit rng: Rng, timeline: Timeline, id: Int) -> Text {
  wordings = ["", "n0 n1 n2 n3", `{old-name}`, `{new-name}`, `{old-name} {new-name}`]
  has_feature = timeline.notes[timeline.aim(id).0].act is not :fixes(_, none)
  "step: <{id}> {wordings[rng.below(if has_feature { wordings.size } else { 2 })]}"
}

// Returns what the steps of each guide do, in order, whichever way it goes.
fn guides_of(seed: u64) -> List<List<Work>> {
  var rng = random.new(seed), guides = List<List<Work>>()
  timeline = Timeline.restless(edit rng)
  works = List.filled_by(timeline.notes.size, id => work_of(timeline, id))
  history = timeline.history(id => draw_step(edit rng, timeline, id))
  for to in 0..timeline.parents.size {
    for from in 0..timeline.parents.size {
      lines = documents.upgrade_guide(history, from, to).lines().map(line => copy line)
      ids = lines.filter_map(line => (try line.cut('<').1).cut('>').0.to_int())
      guides.push(ids.map(id => works[id]))
    }
  }

  guides
}

test "no guide undoes my fix after a step of its replacement" (seed: u64) {
  for works in guides_of(seed) {
    for at, work in works {
      if work is :mends(bug, _) { expect not works[at..].has(:unmends(bug)) }
    }
  }
}

test "no guide mends a feature before a step has set it up, if any does" (seed: u64) {
  for works in guides_of(seed) {
    for at, work in works {
      if work is :mends(_, some(feature)) and works.find(:sets_up(feature)) is some(first) {
        expect first < at
      }
    }
  }
}

test "the guides reach fixes that replace mine, and fixes in new features" {
  guides = List.filled_by(10, seed => guides_of(u64(seed))).flat_map(found => found)
  expect guides.any(works => works.any(work => work is :mends(bug, _) and works.has(:unmends(bug))))
  expect guides.any(
    works => works.any(work => work is :mends(_, some(feature)) and works.has(:sets_up(feature)))
  )
}
