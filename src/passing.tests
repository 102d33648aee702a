// Work that came and went leaves no trace in an upgrade's steps or descriptions. This needs no
// model of what a guide should say, so it can't share a mistake with the code.
import random
import ./documents
import ./timelines { Timeline }

test "an upgrade has no word of a change that's in effect in neither version" (seed: u64) {
  var rng = random.new(seed)
  timeline = Timeline.sound(edit rng, 200)
  history = timeline.history(id => "step: <{id}>\n\n<{id}>")
  for to in 0..timeline.parents.size {
    target = timeline.product(to)
    for from in history.project.releases.lineage(to) {
      active = timeline.product(from).active.union(target.active)
      guide = documents.upgrade_guide(history, from, to)
      for id in 0..timeline.notes.size {
        if guide.contains("<{id}>") {
          expect target.seen.has(id) and active.has(timeline.aim(id).0)
        }
      }
    }
  }
}
