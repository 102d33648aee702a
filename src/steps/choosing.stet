// Chooses the switches whose steps the reader needs, and makes tasks of their fragments.
import ../chains { RoundTrips }
import ../moves { Move }
import ../net { Difference }
import ../placeholders { Names }
import ../project { FragmentId }
import ../releases { ReleaseId }
import ../switches { Subject, Switch }
import ../version { FeatureId }
import ./task { Purpose, Task }

// The switches still have all of their chains' round trips.
pub type Choice { switches: List<Switch>, pub readonly retraced: Set<FeatureId> }

pub fn choose(move: Move, differences: Set<Difference>, switched: [Switch]) -> Choice {
  changed = Set.of(differences.map(difference => switches.subject_of(difference)))
  needed = switched.filter(switch => needs_steps(move, switch, changed))
  retraced = retraced_features(move, needed)

  // A feature that's new, removed or back under its name only has its renames if it's retraced.
  extra = switched.filter(switch => {
    switch.subject is :name(feature) and retraced.has(feature) and not changed.has(switch.subject)
  })

  Choice { switches: needed + extra, retraced }
}

// Returns the tasks, with each chain's from its old name to its new.
pub fn Choice.tasks(self, move: Move, making_room: Set<FeatureId>) -> List<Task> {
  chains
    .link_up(move, @switches, feature => @round_trips(feature, making_room))
    .flat_map(switch => tasks_of(move, switch))
}

fn Choice.round_trips(self, feature: FeatureId, making_room: Set<FeatureId>) -> RoundTrips {
  if @retraced.has(feature) { return :all }
  if making_room.has(feature) { :on_the_way } else { :skipped }
}

fn needs_steps(move: Move, switch: Switch, changed: Set<Subject>) -> Bool {
  match switch.subject {
    :presence(_) | :name(_) => changed.has(switch.subject)

    // A bug that stays fixed may be fixed another way, and that can take steps of its own.
    :bug(_) => not net.is_moot(switch.change, move.target.version, move.scopes)
  }
}

fn retraced_features(move: Move, needed: [Switch]) -> Set<FeatureId> {
  in_between = names_in_between(move)
  var retraced = Set<FeatureId>()
  for switch in needed {
    if switch.subject is :name(_) { continue }
    feature = switch.feature else continue
    names = in_between.get(feature) else continue
    if tasks_of(move, switch).any(task => names.any(name => task.spells_out(name))) {
      retraced.add(feature)
    }
  }

  retraced
}

// Returns the names that each feature has between the two versions, and in neither of them.
fn names_in_between(move: Move) -> Map<FeatureId, Set<Text>> {
  Move { project, start, target, .. } = move
  var names = Map<FeatureId, Set<Text>>()
  for change, outcome in target.outcomes {
    :renames(from, to) = project.fragments[change].change else continue
    if start.outcomes.get(change) == outcome { continue }
    feature = outcome.feature else panic("a rename has a feature")
    for name in [from, to] {
      if start.version.names.get(feature) != name and target.version.names.get(feature) != name {
        names.get_or_insert(feature, Set()).add(name)
      }
    }
  }

  names
}

// A switch has a task for the change itself, for the undo that last switched it, or for both.
fn tasks_of(move: Move, switch: Switch) -> List<Task> {
  Switch { change, outcome, .. } = switch
  var tasks = List<Task>()
  if switch.has_own_steps {
    // Later steps may rely on these, even if the change was undone for a while in between.
    (release, position) = if switch.was_seen {
      (outcome.release, outcome.position)
    } else {
      (outcome.first_release, outcome.first_position)
    }

    tasks.push(task_of(move, switch, change, release, position))
  }

  if outcome.cause != change {
    tasks.push(task_of(move, switch, outcome.cause, outcome.release, outcome.position))
  }

  tasks
}

fn task_of(
  move: Move,
  switch: Switch,
  author: FragmentId,
  release: ReleaseId,
  position: Size,
) -> Task {
  Task {
    steps: move.project.fragments[author].steps,
    change: switch.change,
    is_return: switch.outcome.is_in_effect and author != switch.change,
    subject: switch.subject,
    purpose: purpose_of(move, switch),
    feature: switch.feature,
    release,
    position,
    reader_names: move.names(switch.feature),
    day_names: day_names_of(move, switch, author),
  }
}

fn purpose_of(move: Move, switch: Switch) -> Purpose {
  match (move.project.fragments[switch.change].change, switch.outcome.is_in_effect) {
    (:adds(_), true) | (:removes(_), false) => :sets_up
    (:adds(_), false) | (:removes(_), true) => :removes
    (:renames(_, _), _) => :renames
    (:fixes(bug), true) => :mends(bug)
    (:fixes(bug), false) => :unmends(bug)
    (:undoes(_), _) => panic("an undo isn't a change")
  }
}

// The names that a fragment renames from and to, or the one that it adds or removes.
fn day_names_of(move: Move, switch: Switch, author: FragmentId) -> Names? {
  if switch.renaming(move) is some(names) { return names }
  if move.project.fragments[author].change is :adds(name) | :removes(name) {
    return Names.both(name)
  }

  // What's left is a fix, or an undo that removes the feature or brings it back.
  feature = try switch.outcome.feature
  Names.both(move.target.version.final_names[feature])
}
