// Random cuts of random histories, compared with the same edits made by hand in a model.
import random { Rng }
import ./documents
import ./timelines { Timeline }

type Trial { before: Timeline, parent: Int, named: List<Int>, is_only: Bool }
type Verdict = cut | cut_with_warnings | nothing_to_take | mistake | moved_fix

// A timeline has the releases 0 to 6.
const new_release = 7

// Most of the timeline's waiting notes wouldn't fit, so they're often made into new features. A few
// notes list the new release already.
fn Trial.new(timeline: Timeline, edit rng: Rng) -> Trial {
  var before = timeline
  is_all_released = rng.below(4) == 0
  for id, edit note in before.notes {
    if note.releases.is_empty() and (is_all_released or rng.below(8) != 0) {
      note.act = :adds(100 + id)
      if is_all_released { note.releases = [0] }
    }

    if rng.below(200) == 0 { note.releases.push(new_release) }
  }

  ids = before.ids()
  scoped = ids.filter(id => before.notes[id].act is :fixes(_, some(_)))
  named = List
    .filled_by(rng.below(3), _ => rng.choice(if rng.below(2) == 0 { scoped } else { ids }))
    .filter_map(id => id)
  Trial { before, parent: rng.below(7), named, is_only: not named.is_empty() and rng.below(2) == 0 }
}

fn Trial.request(self) -> Request {
  names = @named.map(id => "{id}")
  request = Request { version: "{new_release}", parent: "{@parent}" }
  if @is_only { Request { ..request, only: names } } else { Request { ..request, also: names } }
}

fn Trial.by_hand(self) -> Timeline {
  var after = @before
  after.parents.push(@parent)
  for id, edit note in after.notes {
    if @named.has(id) or (note.releases.is_empty() and not @is_only) {
      note.releases.push_unique(new_release)
    }
  }

  after
}

fn Trial.earlier(self) -> Timeline {
  var earlier = @before
  for edit note in earlier.notes { note.releases.retain(release => release != new_release) }
  earlier
}

// A placeholder shows which feature a fix is taken to be in.
fn Trial.sources(self, timeline: Timeline) -> Sources {
  timeline.sources(id => if timeline.notes[id].act is :fixes(_, some(_)) {
    "step: Mend \{new-name}.\n"
  } else {
    "step: Do {id}.\n"
  })
}

fn Trial.check(self) -> Verdict {
  after = @by_hand()
  earlier = @earlier()
  takes_any = after.notes.any(note => note.releases.has(new_release))
  is_sound = after.faults().is_empty()
  moved = if is_sound {
    after.ids().filter(id => earlier.scope(id) is some(feature) and after.scope(id) != feature)
  } else {
    []
  }

  planned = plan(@sources(@before), @request()) catch failure {
    match failure {
      BadRequest(_) => {
        expect not takes_any
        return :nothing_to_take
      }
      Invalid(invalid) if is_sound => {
        expect invalid.problems.map(problem => copy problem.file)
          == moved.map(id => "fragments/{id}.md")
        return :moved_fix
      }
      Invalid(invalid) => {
        expect History.of(@sources(after)) fails Invalid(invalid)
        return :mistake
      }
    }
  }

  expect takes_any and is_sound and moved.is_empty()
  expect planned.sources == @sources(after)
  expect planned.left_behind == if @is_only { [] } else { stranded(after) }
  check_same_past(History.of(@sources(earlier)), planned.history)
  if planned.left_behind.is_empty() { :cut } else { :cut_with_warnings }
}

fn stranded(timeline: Timeline) -> List<LeftBehind> {
  ends = List
    .filled_by(timeline.parents.size, release => Int(release))
    .filter(release => not timeline.parents.has(release))
    .map(release => timeline.product(release))
  carried = timeline.product(new_release).seen
  var found = List<LeftBehind>()
  for id, note in timeline.notes {
    :fixes(bug, _) = note.act else continue
    is_carried = carried.any(other => timeline.notes[other].act is :fixes(same, _) and same == bug)
    if ends.any(end => end.active.has(id)) and not is_carried {
      found.push(LeftBehind { fragment: "{id}", bug: "#{bug}" })
    }
  }

  found
}

fn check_same_past(before: History, after: History) {
  for to in 0..new_release {
    expect documents.release_notes(after, to) == documents.release_notes(before, to)
    for from in 0..new_release {
      expect documents.upgrade_guide(after, from, to) == documents.upgrade_guide(before, from, to)
    }
  }
}

fn run_trials(seed: u64) -> List<Verdict> {
  var rng = random.new(seed)
  timeline = Timeline.sound(edit rng, 150)
  List.filled_by(8, _ => Trial.new(timeline, edit rng).check())
}

test "a cut is the edit that I'd make by hand, and leaves the earlier releases alone" (seed: u64) {
  _ = run_trials(seed)
}

// Few random cuts move a fix, so this looks for the backports that change what the model finds.
test "every backport that would move a fix is refused" {
  var verdicts = List<Verdict>()
  for seed in 0..100 {
    var rng = random.new(u64(seed))
    before = Timeline.sound(edit rng, 150)
    for id in 0..before.notes.size {
      feature = before.scope(id) else continue
      for parent in 0..new_release {
        trial = Trial { before, parent, named: [id], is_only: true }
        scope = trial.by_hand().scope(id) catch _ { continue }
        if scope is some(other) and other != feature { verdicts.push(trial.check()) }
      }
    }
  }

  expect verdicts.size >= 20 and verdicts.all(verdict => verdict == :moved_fix)
}

test "the trials reach every verdict" {
  verdicts = List.filled_by(60, seed => run_trials(u64(seed))).flat_map(found => found)
  expect Verdict.all.filter(verdict => not verdicts.has(verdict)) == []
}
