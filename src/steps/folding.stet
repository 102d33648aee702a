// Settles what the tasks' placeholders stand for, and drops the steps that then say the same thing.
// Together, that's what makes a chain's steps fold into one.
import ../placeholders { Names }
import ../project { FragmentId }
import ../switches { Subject }
import ../version { FeatureId }
import ./task { Task }

// A step that spells out both of its rename's names leaves the reader partway along the chain, so
// the other renames in it can't skip any name either.
pub fn unfold_chains(edit tasks: [Task]) {
  chains = Set.of(tasks.filter(task => task.spells_out_rename()).map(task => task.subject))
  for edit task in tasks { task.is_unfolded = chains.has(task.subject) }
}

// Has each of these features' tasks use the name that the renames before it have led to.
pub fn unfold_features(edit tasks: [Task], retraced: Set<FeatureId>) {
  var names = Map<FeatureId?, Text>()
  for task in reverse tasks {
    if task.is_rename() and task.feature is some(feature) and retraced.has(feature) {
      names[feature] = task.renaming().old_name
    }
  }

  for edit task in tasks {
    edit name = names.get(task.feature) else continue
    task.is_unfolded = true
    if not task.is_rename() {
      task.day_names = Names.both(name)
    } else if not task.is_return {
      name = task.renaming().new_name
    }
  }
}

// Drops each task that has no steps, or prints the same as the last one for its subject.
pub fn without_repeats(take tasks: List<Task>) -> List<Task> {
  var kept = List<Task>(), latest = Map<Subject, Size>(), set_up = Set<FeatureId?>()
  for task in take tasks {
    if task.steps.is_empty() { continue }
    if task.purpose is :sets_up { set_up.add(task.feature) }
    if latest.get(task.subject) is some(at) and kept[at].printed() == task.printed() {
      // The undo of another fix can't stand in for one that has to wait for its feature.
      if kept[at].feature == task.feature or not set_up.has(task.feature) { continue }
      kept[at].steps.clear()
    }

    latest[task.subject] = kept.size
    kept.push(task)
  }

  kept.retain(task => not task.steps.is_empty())
  kept
}

// Returns the tasks' steps, with each one that takes a feature from name to name given just once.
// Any other, such as stopping a server, may be needed again.
pub fn printed_steps(tasks: [Task]) -> List<Text> {
  var steps = List<Text>(), moves = Set<(FragmentId?, Text)>()
  for task in tasks {
    // In unfolded chains, two renames may need the same step.
    hop: FragmentId? = if task.is_unfolded { task.change } else { none }
    for step in task.steps {
      printed = placeholders.fill(step, task.placeholder_names())
      if task.is_whole_rename(step) {
        if moves.has((hop, printed)) { continue }
        moves.add((hop, printed))
      }

      steps.push(printed)
    }
  }

  steps
}
