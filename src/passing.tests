// Work that came and went leaves no trace in an upgrade's steps or descriptions. This needs no
// model of what a guide should say, so it can't share a mistake with the code.
import random { Rng }
import ./documents
import ./timelines { Timeline }

fn sound_timeline(edit rng: Rng) -> Timeline {
  var timeline = Timeline.new(edit rng)
  for _ in 0..200 {
    next = timeline.extended(edit rng)
    if next.faults().is_empty() { timeline = next }
  }

  timeline
}

test "an upgrade has no word of a change that's in effect in neither version" (seed: u64) {
  var rng = random.new(seed)
  timeline = sound_timeline(edit rng)
  history = timeline.history(id => "step: <{id}>\n\n<{id}>")
  for to in 0..timeline.parents.size {
    target = timeline.product(to)
    for from in history.project.releases.lineage(to) {
      active = timeline.product(from).active.union(target.active)
      guide = documents.upgrade_guide(history, from, to)
      for id in 0..timeline.notes.size {
        if guide.contains("<{id}>") {
          expect target.seen.has(id) and active.has(timeline.aim(id).0)
        }
      }
    }
  }
}
