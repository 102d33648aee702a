// A backport with its own fragment is treated as its original is. These tests need no model of what
// a guide says, since they compare it with the guide for someone who has that original.
import random { Rng }
import ./timelines { Act, Note, Timeline }
import ./guide { Guide }
import ./history { History }

// Note 0 is the backport, in release 1, which is a branch. Each later note has the next release on
// the main line, where the bug is fixed, unfixed and fixed again, by a new fix or an old one.
fn refixed_bug(edit rng: Rng) -> Timeline {
  fix: Act = :fixes(0, none)
  var timeline = Timeline {
    parents: [none, 0, 0],
    notes: [Note { act: fix, releases: [1] }, Note { act: fix, releases: [2] }],
  }

  for _ in 0..30 {
    var next = copy timeline
    act: Act = if rng.below(3) == 0 { fix } else { :undoes(rng.below(timeline.notes.size)) }
    next.parents.push(timeline.parents.size - 1)
    next.notes.push(Note { act, releases: [timeline.parents.size] })
    if next.faults().is_empty() { timeline = next }
  }

  timeline
}

fn guide_for(history: History, from: Size, to: Size) -> Guide {
  guide.between(history, history.state_at(from), history.state_at(to))
}

test "a backport's guide is that of the last release whose fix had the same steps" (seed: u64) {
  var rng = random.new(seed)
  timeline = refixed_bug(edit rng)
  wordings = ["", "step: Widen.", "step: Widen.\nstep: Index."]
  steps = timeline.notes.map(_ => wordings[rng.below(wordings.size)])
  history = timeline.history(id => match timeline.notes[id].act {
    :undoes(_) => "{if rng.below(4) == 0 { "" } else { "step: Do {id}.\n" }}\nReason {id}."
    else => steps[id]
  })

  var with_original: Size? = none
  for to in 2..timeline.parents.size {
    if timeline.fixes(timeline.product(to)).any((_, fix) => steps[fix] == steps[0]) {
      with_original = to
    }

    from = with_original else continue
    expect guide_for(history, 1, to) == guide_for(history, from, to)
  }
}
