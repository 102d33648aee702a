// Work that came and went leaves no trace in an upgrade's steps or descriptions. This needs no
// model of what a guide should say, so it can't share a mistake with the code.
import random { Rng }
import ./documents
import ./drafts { Draft }

fn sound_draft(edit rng: Rng) -> Draft {
  var draft = Draft.new(edit rng)
  for _ in 0..200 {
    next = draft.extended(edit rng)
    if next.faults().is_empty() { draft = next }
  }

  draft
}

test "an upgrade has no word of a change that's in effect in neither version" (seed: u64) {
  var rng = random.new(seed)
  draft = sound_draft(edit rng)
  history = draft.history(id => "step: <{id}>\n\n<{id}>")
  for to in 0..draft.parents.size {
    target = draft.product(to)
    for from in history.project.releases.lineage(to) {
      active = draft.product(from).active.union(target.active)
      guide = documents.upgrade_guide(history, from, to)
      for id in 0..draft.notes.size {
        if guide.contains("<{id}>") { expect target.seen.has(id) and active.has(draft.aim(id).0) }
      }
    }
  }
}
