// What to tell someone who moves from one version to another: the net change, in the words of the
// fragments that account for it. A release's notes are the guide from the release that it follows.
import ./chains
import ./history { History }
import ./moves { Move }
import ./net { Difference }
import ./placeholders
import ./project { FragmentId, Project }
import ./replay { State }
import ./scopes { Scopes }
import ./steps/pipeline
import ./switches { Switch }
import ./version { FeatureId, Version }

// A quiet entry is only counted, and has no bullet of its own.
pub data Entry { difference: Difference, paragraphs: List<Text>, is_quiet: Bool = false }
pub data Guide { steps: List<Text> = [], entries: List<Entry> }

pub spec fn Guide.lists(self, difference: Difference) -> Bool {
  any entry in @entries { entry.difference == difference }
}

// It lists every real difference, and nothing else.
pub spec fn Guide.is_exact(self, start: Version, target: Version, scopes: Scopes) -> Bool {
  every difference: Difference {
    @lists(difference) == net.is_real(difference, start, target, scopes)
  }
}

// It's a new fix, and the fragment that makes it in the target says `quiet: yes`.
pub spec fn is_quiet_fix(difference: Difference, project: Project, target: Version) -> Bool {
  difference is :fixed(bug)
    and target.fixes.get(bug) is some(fix)
    and project.fragments.get(fix) is some(fragment)
    and fragment.is_quiet
}

spec fn has_no_repeats(entries: [Entry]) -> Bool {
  every later in 0..entries.size {
    every earlier in 0..later { entries[earlier].difference != entries[later].difference }
  }
}

pub fn between(history: History, start: State, target: State) -> Guide {
  claim result.is_exact(start.version, target.version, history.scopes)
  claim has_no_repeats(result.entries)
  claim every entry in result.entries {
    entry.is_quiet == is_quiet_fix(entry.difference, history.project, target.version)
  }

  move = Move { project: history.project, scopes: history.scopes, start, target }
  differences = net.between(start.version, target.version, history.scopes)
  switched = switches.of_move(move)
  Guide {
    steps: pipeline.steps(move, differences, switched),
    entries: entries_for(move, differences, chains.link_up(move, switched, _ => :skipped)),
  }
}

fn entries_for(move: Move, differences: Set<Difference>, switched: [Switch]) -> List<Entry> {
  claim has_no_repeats(result)
  claim every difference: Difference {
    differences.has(difference) == any entry in result { entry.difference == difference }
  }

  claim every entry in result {
    entry.is_quiet == is_quiet_fix(entry.difference, move.project, move.target.version)
  }

  by_subject = switched.group_by(switch => switch.subject)
  in_order = differences.keys().sorted_by(difference => position_of(move, difference))
  in_order.map(difference => Entry {
    difference,
    paragraphs: explain(move, difference, by_subject.get(switches.subject_of(difference)) else []),
    is_quiet: is_quiet(move, difference),
  })
}

// Losing a fix is never quiet.
fn is_quiet(move: Move, difference: Difference) -> Bool {
  difference is :fixed(bug) and move.project.fragments[move.target.version.fixes[bug]].is_quiet
}

// Within a section, the oldest feature or fix comes first.
fn position_of(move: Move, difference: Difference) -> Size {
  Move { start, target, .. } = move
  match difference {
    :lost(bug) => start.outcomes[start.version.fixes[bug]].position
    :fixed(bug) => target.outcomes[target.version.fixes[bug]].position
    :removed(feature, _) => start.outcomes[feature].position
    :added(feature, _) | :renamed(feature, _, _) => target.outcomes[feature].position
  }
}

fn explain(move: Move, difference: Difference, switched: [Switch]) -> List<Text> {
  reasons = switched.flat_map(switch => reasons_for(move, switch))
  paragraphs: List<Text> = match difference {
    :lost(bug) => {
      fix = move.start.version.fixes[bug]
      description = describe(move, fix, move.scopes.get(fix))
      [description] + if switched.is_empty() { [never_reached(move, fix)] } else { reasons }
    }
    :removed(feature, _) if switched.is_empty() => [never_reached(move, feature)]
    :removed(_, _) => reasons

    // The descriptions in a chain are about names that the reader never sees.
    :renamed(_, _, _) => if switched.size == 1 { reasons } else { [] }
    :added(feature, _) => {
      is_described = switched.any(switch => switch.change == feature)
      if is_described { reasons } else { [describe(move, feature, feature)] + reasons }
    }
    :fixed(_) => reasons
  }

  paragraphs.filter(text => not text.is_empty())
}

fn reasons_for(move: Move, switch: Switch) -> List<Text> {
  Switch { change, outcome, feature, .. } = switch
  if not outcome.is_in_effect {
    Project { fragments, releases, .. } = move.project
    verb = if fragments[change].change is :removes(_) { "Restored" } else { "Reverted" }
    return ["{verb} in {releases.name(outcome.release)}.", describe(move, outcome.cause, feature)]
  }

  // That a change was undone and made again is only news to someone who saw it undone.
  if outcome.cause != change and move.start.outcomes.has(change) {
    return [describe(move, change, feature), describe(move, outcome.cause, feature)]
  }

  [describe(move, change, feature)]
}

fn never_reached(move: Move, change: FragmentId) -> Text {
  release = move.project.releases.name(move.start.outcomes[change].release)
  "It came in {release}, and never reached the version that you're moving to."
}

fn describe(move: Move, fragment: FragmentId, feature: FeatureId?) -> Text {
  placeholders.fill(move.project.fragments[fragment].description, move.names(feature))
}
