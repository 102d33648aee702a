// Follows the tasks in order, as the reader will, to find where one gives a feature a name, or
// takes it away, while another feature still has it.
import ../moves { Move }
import ../switches
import ../version { FeatureId, Version }
import ./task { Task }

// The holder is the feature that has the name which the task at `at` uses for another.
type Clash { at: Size, name: Text, holder: FeatureId }

// Returns the features with unfolded tasks that still have a name when another's step needs it.
pub fn unfolded_in_the_way(tasks: [Task], start: Version) -> Set<FeatureId> {
  unfolded = Set.of(tasks.filter_map(task => if task.is_unfolded { task.feature } else { none }))
  unfolded.intersection(Set.of(find(tasks, start).map(clash => clash.holder)))
}

// The target's fragments can't be expected to free a name that only the reader's branch gave out,
// or one that was free while its feature was removed. So these are the only steps that a guide
// makes up.
pub fn stop_steps(move: Move, tasks: [Task]) -> List<Text> {
  clashes = find(tasks, move.start.version)
  if clashes.is_empty() { return [] }

  (uncarried, lent) = (uncarried_names(move), lent_names(move))
  unfreed = clashes.filter(clash => {
    Clash { at, name, holder } = clash
    task = tasks[at]
    is_spelled = task.is_unfolded or task.spells_out(name)
    task.gives(name)
      and ((task.purpose is :renames and uncarried.get(holder) == name)
        or (is_spelled and lent.get(holder) == name))
  })

  names = Set.of(unfreed.map(clash => copy clash.name)).keys().sorted()
  names.map(name => "Stop using `{name}` as you do now: that name passes to another feature.")
}

fn find(tasks: [Task], start: Version) -> List<Clash> {
  var found = List<Clash>(), by_name = Map<Text, Set<FeatureId>>()
  for at, task in tasks {
    feature = task.feature else continue
    for name in task.used_names() {
      edit holders = by_name.get_or_insert_by(name, () => {
        if start.feature_called(name) is some(first) { Set.of([first]) } else { Set() }
      })

      if task.gives(name) {
        holders.add(feature)
      } else if not (task.frees(name, start) and holders.swap_remove(feature)) {
        continue
      }

      for holder in holders {
        if holder != feature { found.push(Clash { at, name, holder }) }
      }
    }
  }

  found
}

// Returns the names that the reader's features have through a change that the target doesn't carry.
fn uncarried_names(move: Move) -> Map<FeatureId, Text> {
  var names = Map<FeatureId, Text>()
  Move { start, target, .. } = move
  outcomes = start.outcomes
  by_subject =
    outcomes.keys().group_by(change => switches.subject_of_change(move, change, outcomes[change]))
  for _, changes in by_subject {
    last = changes.max_by(change => outcomes[change].position) else panic("no group is empty")
    feature = outcomes[last].feature else continue
    name = start.version.names.get(feature) else continue

    // On the target's branch, the same fragment may have found another feature.
    if not target.carries(outcomes[last].cause) or target.outcomes[last].feature != feature {
      names[feature] = name
    }
  }

  names
}

// Returns the reader's names for features that were removed and brought back between the two
// versions, and have another name in the target.
fn lent_names(move: Move) -> Map<FeatureId, Text> {
  var names = Map<FeatureId, Text>()
  for change, outcome in move.target.outcomes {
    was_removed = match move.project.fragments[change].change {
      :removes(_) => true
      :adds(_) => outcome.position != outcome.first_position
      else => false
    }

    if not was_removed or move.start.outcomes.get(change) == outcome { continue }
    feature = outcome.feature else panic("every change but a fix has a feature")
    name = move.start.version.names.get(feature) else continue
    if move.target.version.names.get(feature) is some(now) and now != name { names[feature] = name }
  }

  names
}
