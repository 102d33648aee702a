// Turns what the fragments ask for into tasks that make sense one after another. A change can land
// more than once, so the order in which they arose isn't always that. Waiting for a name that
// another feature has is left to schedule.stet.
import ../project { FragmentId }
import ../releases { ReleaseId }
import ../switches { Subject }
import ../version { FeatureId }
import ./task { Task }

// A task, and its place in the target's history.
pub data Request { subject: Subject, release: ReleaseId, position: Size, task: Task }

// The `retraced` features are those that the reader takes through every one of their renames.
pub fn tasks(arisen: [Request], retraced: Set<FeatureId>) -> List<Task> {
  var requests = undo_before_replacing(add_before_mending(around_renames(arisen)))
  unfold_spelled_chains(edit requests)
  unfold_features(edit requests, retraced)
  without_repeats(requests)
}

// The renames in a chain often ask for the same thing, once their names are filled in.
fn without_repeats(take requests: List<Request>) -> List<Task> {
  var kept = List<Task>(), latest = Map<Subject, Size>(), set_up = Set<FeatureId?>()
  for Request { subject, task, .. } in take requests {
    if task.steps.is_empty() { continue }
    if task.purpose is :sets_up { set_up.add(task.feature) }
    if latest.get(subject) is some(at) and kept[at].printed() == task.printed() {
      // The undo of another fix can't stand in for one that has to wait for its feature.
      if kept[at].feature == task.feature or not set_up.has(task.feature) { continue }
      kept[at].steps.clear()
    }

    latest[subject] = kept.size
    kept.push(task)
  }

  kept.retain(task => not task.steps.is_empty())
  kept
}

// A place in a list of requests: that of one of them, or just beside it.
type Side = before | same | after
type Place = (Size, Side)

fn reordered(requests: [Request], place_of: fn(Size) -> Place) -> List<Request> {
  List
    .filled_by(requests.size, at => (place_of(at), at))
    .sorted_by(((place, _)) => (place.0, Int(place.1)))
    .map(((_, at)) => copy requests[at])
}

// The place of the request at `at`, if it has to come after another.
fn waiting(at: Size, awaited: Size?) -> Place {
  if awaited is some(other) and other > at { (other, :after) } else { (at, :same) }
}

// For each feature, the request whose steps first give it to the reader. If its arrival has no
// steps, those of a later return don't count.
fn first_setups(requests: [Request]) -> Map<FeatureId?, Size> {
  var arrivals = Map<FeatureId?, Size>(), first = Map<FeatureId?, Size>()
  for at, Request { position, task, .. } in requests {
    if task.purpose is not :sets_up or first.has(task.feature) { continue }
    is_arrival = arrivals.get_or_insert(task.feature, position) == position
    if is_arrival and not task.steps.is_empty() { first[task.feature] = at }
  }

  first
}

// An addition or a removal that lands more than once may have its place among its feature's
// renames.
fn around_renames(requests: [Request]) -> List<Request> {
  setups = first_setups(requests)
  var renames = Map<FeatureId?, List<Size>>()
  for at, Request { task, .. } in requests {
    if task.is_rename() { renames.get_or_insert(task.feature, []).push(at) }
  }

  reordered(requests, at => {
    Task { feature, purpose, .. } = requests[at].task
    own = renames.get(feature) else return (at, :same)
    if setups.get(feature) == at and own[0] < at { return (own[0], :before) }
    if purpose is :removes { waiting(at, own.last()) } else { (at, :same) }
  })
}

// A fix applies whether or not its feature is there, and the feature may land again after it. So it
// waits for the steps that first set that feature up, and for any others in its own release.
fn add_before_mending(requests: [Request]) -> List<Request> {
  setups = first_setups(requests)
  var last_in_release = Map<(FeatureId?, ReleaseId), Size>()
  for at, Request { release, task, .. } in requests {
    if task.purpose is :sets_up and not task.steps.is_empty() {
      last_in_release[(task.feature, release)] = at
    }
  }

  reordered(requests, at => {
    Request { release, task, .. } = requests[at]
    if task.purpose is not :mends(_) { return (at, :same) }
    waiting(at, last_in_release.get((task.feature, release)) else setups.get(task.feature))
  })
}

// The target's fix may have first landed before the reader's was last undone. It then waits for
// that undo, unless a rename in between would spoil its steps, in which case the undo comes
// forward.
fn undo_before_replacing(requests: [Request]) -> List<Request> {
  var fixed_at = Map<Text, Size>(), places = Map<Size, Place>(), undone_at = Map<Text, Size>()
  for at, Request { task, .. } in requests {
    if task.steps.is_empty() { continue }
    if task.purpose is :mends(bug) and not fixed_at.has(bug) { fixed_at[bug] = at }
    :unmends(bug) = task.purpose else continue
    fix = fixed_at.get(bug) else continue
    if requests[fix..at].any(other => other.task.outdates(requests[fix].task)) {
      places[at] = (fix, :before)
    } else {
      undone_at[bug] = at
    }
  }

  reordered(requests, at => {
    :mends(bug) = requests[at].task.purpose else return places.get(at) else (at, :same)
    waiting(at, undone_at.get(bug))
  })
}

// A step that spells out its names leaves the reader partway along the chain, so the other renames
// in it can't skip any name either.
fn unfold_spelled_chains(edit requests: [Request]) {
  spelled = requests.filter(request => request.task.spells_out_rename())
  chains = Set.of(spelled.map(request => request.subject))
  for edit request in requests { request.task.is_unfolded = chains.has(request.subject) }
}

// Has each of these features' steps use the name that the renames before it have led to.
fn unfold_features(edit requests: [Request], features: Set<FeatureId>) {
  var names = Map<FeatureId?, Text>(), made = Set<FragmentId>()
  for Request { task, .. } in reverse requests {
    if task.purpose is :renames and task.feature is some(feature) and features.has(feature) {
      names[task.feature] = task.own_names[0]
    }
  }

  for edit request in requests {
    edit task = request.task
    edit name = names.get(task.feature) else continue
    task.is_unfolded = true
    if task.purpose is not :renames {
      task.own_names = [name]
    } else if not made.has(task.change) {
      // An undo that brings a rename back has steps of its own, but doesn't move the feature again.
      made.add(task.change)
      name = task.own_names[1]
    }
  }
}
