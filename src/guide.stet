// What to tell someone who moves from one version to another: the net change, in the words of the
// fragments that account for it. A release's notes are the guide from the release that it follows.
import ./chains
import ./history { History }
import ./moves { Move }
import ./net { Difference }
import ./placeholders { Names }
import ./project { FragmentId, Project }
import ./releases { ReleaseId }
import ./replay { State }
import ./scopes { Scopes }
import ./steps/clashes
import ./steps/folding
import ./steps/schedule
import ./steps/sequence
import ./steps/task { Purpose, Task }
import ./switches { Subject, Switch }
import ./version { FeatureId, Version }

// A quiet entry is only counted, and has no bullet of its own.
pub data Entry { difference: Difference, paragraphs: List<Text>, is_quiet: Bool = false }
pub data Guide { steps: List<Text> = [], entries: List<Entry> }

pub spec fn Guide.lists(self, difference: Difference) -> Bool {
  any entry in @entries { entry.difference == difference }
}

// It lists every real difference, and nothing else.
pub spec fn Guide.is_exact(self, start: Version, target: Version, scopes: Scopes) -> Bool {
  every difference: Difference {
    @lists(difference) == net.is_real(difference, start, target, scopes)
  }
}

// It's a new fix, and the fragment that makes it in the target says `quiet: yes`.
pub spec fn is_quiet_fix(difference: Difference, project: Project, target: Version) -> Bool {
  difference is :fixed(bug)
    and target.fixes.get(bug) is some(fix)
    and project.fragments.get(fix) is some(fragment)
    and fragment.is_quiet
}

spec fn has_no_repeats(entries: [Entry]) -> Bool {
  every later in 0..entries.size {
    every earlier in 0..later { entries[earlier].difference != entries[later].difference }
  }
}

pub fn between(history: History, start: State, target: State) -> Guide {
  claim result.is_exact(start.version, target.version, history.scopes)
  claim has_no_repeats(result.entries)
  claim every entry in result.entries {
    entry.is_quiet == is_quiet_fix(entry.difference, history.project, target.version)
  }

  move = Move { project: history.project, scopes: history.scopes, start, target }
  differences = net.between(start.version, target.version, history.scopes)
  switched = switches.of_move(move)
  Guide {
    steps: steps_for(move, differences, switched),
    entries: entries_for(move, differences, chains.link_up(move, switched, _ => :skipped)),
  }
}

fn steps_for(move: Move, differences: Set<Difference>, switched: [Switch]) -> List<Text> {
  changed = Set.of(differences.map(difference => switches.subject_of(difference)))
  needed = switched.filter(switch => needs_steps(move, switch, changed))
  retraced = retraced_features(move, needed)
  renames = switched.filter(
    switch => switch.subject is :name(feature)
      and retraced.has(feature)
      and not changed.has(switch.subject)
  )
  tasks = plan(move, needed + renames, retraced)
  clashes.stop_steps(move, tasks) + folding.printed_steps(tasks)
}

// Returns the features that the reader has to take through every rename, because some other step
// spells out a name that they only have between the two versions.
fn retraced_features(move: Move, needed: [Switch]) -> Set<FeatureId> {
  passing = passing_names(move)
  var retraced = Set<FeatureId>()
  for switch in needed {
    feature = switch.feature else continue
    names = passing.get(feature) else continue
    if switch.subject is not :name(_)
        and tasks_of(move, switch).any(task => names.any(name => task.spells_out(name))) {
      retraced.add(feature)
    }
  }

  retraced
}

// Returns the names that each feature has between the two versions, and in neither of them.
fn passing_names(move: Move) -> Map<FeatureId, Set<Text>> {
  var passing = Map<FeatureId, Set<Text>>()
  for change, outcome in move.target.outcomes {
    :renames(from, to) = move.project.fragments[change].change else continue
    if move.start.outcomes.get(change) == outcome { continue }
    feature = outcome.feature else panic("a rename has a feature")
    for name in [from, to] {
      if move.start.version.names.get(feature) != name
          and move.target.version.names.get(feature) != name {
        passing.get_or_insert(feature, Set()).add(name)
      }
    }
  }

  passing
}

// Returns the tasks in the order to do them in. An unfolded chain can't move aside to a spare name.
// So if it's in another feature's way, it takes the round trips that once made room.
fn plan(move: Move, switched: [Switch], retraced: Set<FeatureId>) -> List<Task> {
  var making_room = Set<FeatureId>()
  loop {
    tasks = tasks_for(move, switched, retraced, making_room)

    // A retraced feature has no more round trips to take.
    in_the_way = clashes.unfolded_in_the_way(tasks, move.start.version).difference(retraced)
    if in_the_way.is_empty() { return tasks }

    // Round trips that didn't get their feature out of the way aren't worth taking.
    if making_room.has_all(in_the_way) {
      return tasks_for(move, switched, retraced, making_room.difference(in_the_way))
    }

    making_room.add_all(in_the_way)
  }
}

fn tasks_for(
  move: Move,
  switched: [Switch],
  retraced: Set<FeatureId>,
  making_room: Set<FeatureId>,
) -> List<Task> {
  linked = chains.link_up(move, switched, feature => {
    if retraced.has(feature) {
      :all
    } else if making_room.has(feature) {
      :on_the_way
    } else {
      :skipped
    }
  })

  var tasks = sequence.in_order(linked.flat_map(switch => tasks_of(move, switch)))
  folding.unfold_chains(edit tasks)
  folding.unfold_features(edit tasks, retraced)
  schedule.arrange(folding.without_repeats(tasks), move.start.version, move.target.version)
}

fn needs_steps(move: Move, switch: Switch, changed: Set<Subject>) -> Bool {
  subject = switch.subject
  match subject {
    :presence(_) | :name(_) => changed.has(subject)

    // A bug that stays fixed may be fixed another way, and that can take steps of its own.
    :bug(_) => not net.is_moot(switch.change, move.target.version, move.scopes)
  }
}

fn tasks_of(move: Move, switch: Switch) -> List<Task> {
  Switch { change, outcome, .. } = switch
  var tasks = List<Task>()
  if switch.has_own_steps {
    // Later steps may rely on these, even if the change was undone for a while in between.
    (release, position) = if switch.was_seen {
      (outcome.release, outcome.position)
    } else {
      (outcome.first_release, outcome.first_position)
    }

    tasks.push(task_of(move, switch, change, release, position))
  }

  if outcome.cause != change {
    tasks.push(task_of(move, switch, outcome.cause, outcome.release, outcome.position))
  }

  tasks
}

fn task_of(
  move: Move,
  switch: Switch,
  author: FragmentId,
  release: ReleaseId,
  position: Size,
) -> Task {
  Task {
    steps: move.project.fragments[author].steps,
    change: switch.change,
    is_return: switch.outcome.is_in_effect and author != switch.change,
    subject: switch.subject,
    purpose: purpose_of(move, switch),
    feature: switch.feature,
    release,
    position,
    names: move.names(switch.feature),
    own_names: own_names_of(move, switch, author),
  }
}

fn purpose_of(move: Move, switch: Switch) -> Purpose {
  match (move.project.fragments[switch.change].change, switch.outcome.is_in_effect) {
    (:adds(_), true) | (:removes(_), false) => :sets_up
    (:adds(_), false) | (:removes(_), true) => :removes
    (:renames(_, _), _) => :renames
    (:fixes(bug), true) => :mends(bug)
    (:fixes(bug), false) => :unmends(bug)
    (:undoes(_), _) => panic("an undo isn't a change")
  }
}

// The names that a fragment adds or removes, or renames from and to.
fn own_names_of(move: Move, switch: Switch, author: FragmentId) -> List<Text> {
  if switch.renaming(move) is some(names) { return [names.old_name, names.new_name] }
  if move.project.fragments[author].change is :adds(name) | :removes(name) { return [name] }

  // What's left is a fix, or an undo that removes the feature or brings it back.
  feature = switch.outcome.feature else return []
  [move.target.version.final_names[feature]]
}

fn entries_for(move: Move, differences: Set<Difference>, switched: [Switch]) -> List<Entry> {
  claim has_no_repeats(result)
  claim every difference: Difference {
    differences.has(difference) == any entry in result { entry.difference == difference }
  }

  claim every entry in result {
    entry.is_quiet == is_quiet_fix(entry.difference, move.project, move.target.version)
  }

  by_subject = switched.group_by(switch => switch.subject)
  differences.keys()
    .sorted_by(difference => position_of(move, difference))
    .map(difference => Entry {
      difference,
      paragraphs: explain(
        move,
        difference,
        by_subject.get(switches.subject_of(difference)) else [],
      ),
      is_quiet: is_quiet(move, difference),
    })
}

// Losing a fix is never quiet.
fn is_quiet(move: Move, difference: Difference) -> Bool {
  difference is :fixed(bug) and move.project.fragments[move.target.version.fixes[bug]].is_quiet
}

// Within a section, the oldest feature or fix comes first.
fn position_of(move: Move, difference: Difference) -> Size {
  match difference {
    :lost(bug) => move.start.outcomes[move.start.version.fixes[bug]].position
    :fixed(bug) => move.target.outcomes[move.target.version.fixes[bug]].position
    :removed(feature, _) => move.start.outcomes[feature].position
    :added(feature, _) | :renamed(feature, _, _) => move.target.outcomes[feature].position
  }
}

fn explain(move: Move, difference: Difference, switched: [Switch]) -> List<Text> {
  reasons = switched.flat_map(switch => reasons_for(move, switch))
  paragraphs: List<Text> = match difference {
    :lost(bug) => {
      fix = move.start.version.fixes[bug]
      description = describe(move, fix, move.scopes.get(fix))
      [description] + if switched.is_empty() { [never_reached(move, fix)] } else { reasons }
    }
    :removed(feature, _) => if switched.is_empty() {
      [never_reached(move, feature)]
    } else {
      reasons
    }

    // The descriptions in a chain are about names that the reader never sees.
    :renamed(_, _, _) => if switched.size == 1 { reasons } else { [] }
    :added(feature, _) => {
      is_described = switched.any(switch => switch.change == feature)
      if is_described { reasons } else { [describe(move, feature, feature)] + reasons }
    }
    :fixed(_) => reasons
  }

  paragraphs.filter(text => not text.is_empty())
}

fn reasons_for(move: Move, switch: Switch) -> List<Text> {
  Switch { change, outcome, .. } = switch
  feature = switch.feature
  release = move.project.releases.name(outcome.release)
  if not outcome.is_in_effect {
    verb = if move.project.fragments[change].change is :removes(_) {
      "Restored"
    } else {
      "Reverted"
    }

    return ["{verb} in {release}.", describe(move, outcome.cause, feature)]
  }

  // That a change was undone and made again is only news to someone who saw it undone.
  if outcome.cause != change and move.start.outcomes.has(change) {
    return [describe(move, change, feature), describe(move, outcome.cause, feature)]
  }

  [describe(move, change, feature)]
}

fn never_reached(move: Move, change: FragmentId) -> Text {
  release = move.project.releases.name(move.start.outcomes[change].release)
  "It came in {release}, and never reached the version that you're moving to."
}

fn describe(move: Move, fragment: FragmentId, feature: FeatureId?) -> Text {
  placeholders.fill(move.project.fragments[fragment].description, move.names(feature))
}
