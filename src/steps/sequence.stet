// Puts the tasks in the order in which they arose, and then moves those that depend on a later one.
// That happens when a change lands more than once, or a fix's file comes before its feature's.
// Waiting for a name that another feature has is left to schedule.stet.
import ../releases { ReleaseId }
import ../version { FeatureId }
import ./task { Task }

// Each chain's tasks have to be given from its old name to its new.
pub fn in_order(take tasks: List<Task>) -> List<Task> {
  undo_before_replacing(add_before_mending(around_renames(as_they_arose(tasks))))
}

// A rename that landed early counts as arising with the one that now leads to it.
fn as_they_arose(take given: List<Task>) -> List<Task> {
  var tasks = given, renamed_at = Map<FeatureId?, Size>()
  for edit task in tasks {
    if not task.is_rename() { continue }
    task.position = max(task.position, renamed_at.get(task.feature) else 0)
    if not task.is_return { renamed_at[task.feature] = task.position }
  }

  tasks.sort_by(task => task.position)
  tasks
}

// A place in a list of tasks: that of one of them, or just beside it.
type Side = before | same | after
type Place = (Size, Side)

fn reordered(tasks: [Task], place_of: fn(Size) -> Place) -> List<Task> {
  List
    .filled_by(tasks.size, at => (place_of(at), at))
    .sorted_by(((place, _)) => (place.0, Int(place.1)))
    .map(((_, at)) => copy tasks[at])
}

// The place of the task at `at`, if it has to come after another.
fn waiting(at: Size, awaited: Size?) -> Place {
  if awaited is some(other) and other > at { (other, :after) } else { (at, :same) }
}

// For each feature, the task whose steps first give it to the reader. If its arrival has no
// steps, those of a later return don't count.
fn first_setups(tasks: [Task]) -> Map<FeatureId?, Size> {
  var arrivals = Map<FeatureId?, Size>(), first = Map<FeatureId?, Size>()
  for at, task in tasks {
    if task.purpose is not :sets_up or first.has(task.feature) { continue }
    is_arrival = arrivals.get_or_insert(task.feature, task.position) == task.position
    if is_arrival and not task.steps.is_empty() { first[task.feature] = at }
  }

  first
}

// An addition or a removal that lands more than once may have its place among its feature's
// renames.
fn around_renames(tasks: [Task]) -> List<Task> {
  setups = first_setups(tasks)
  var renames = Map<FeatureId?, List<Size>>()
  for at, task in tasks {
    if task.is_rename() { renames.get_or_insert(task.feature, []).push(at) }
  }

  reordered(tasks, at => {
    Task { feature, purpose, .. } = tasks[at]
    own = renames.get(feature) else return (at, :same)
    if setups.get(feature) == at and own[0] < at { return (own[0], :before) }
    if purpose is :removes { waiting(at, own.last()) } else { (at, :same) }
  })
}

// A fix applies whether or not its feature is there, and the feature may land again after it. So it
// waits for the steps that first set that feature up, and for any others in its own release.
fn add_before_mending(tasks: [Task]) -> List<Task> {
  setups = first_setups(tasks)
  var last_in_release = Map<(FeatureId?, ReleaseId), Size>()
  for at, task in tasks {
    if task.purpose is :sets_up and not task.steps.is_empty() {
      last_in_release[(task.feature, task.release)] = at
    }
  }

  reordered(tasks, at => {
    task = tasks[at]
    if task.purpose is not :mends(_) { return (at, :same) }
    waiting(at, last_in_release.get((task.feature, task.release)) else setups.get(task.feature))
  })
}

// The target's fix may have first landed before the reader's was last undone. It then waits for
// that undo, unless a rename in between would spoil its steps, in which case the undo comes
// forward.
fn undo_before_replacing(tasks: [Task]) -> List<Task> {
  var fixed_at = Map<Text, Size>(), places = Map<Size, Place>(), undone_at = Map<Text, Size>()
  for at, task in tasks {
    if task.steps.is_empty() { continue }
    if task.purpose is :mends(bug) and not fixed_at.has(bug) { fixed_at[bug] = at }
    :unmends(bug) = task.purpose else continue
    fix = fixed_at.get(bug) else continue
    if tasks[fix..at].any(other => other.outdates(tasks[fix])) {
      places[at] = (fix, :before)
    } else {
      undone_at[bug] = at
    }
  }

  reordered(tasks, at => {
    :mends(bug) = tasks[at].purpose else return places.get(at) else (at, :same)
    waiting(at, undone_at.get(bug))
  })
}
