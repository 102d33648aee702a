// Works out what a release has, by applying its fragments to the release that it follows.
import ./problems { Invalid, Problem }
import ./project { FragmentId, Project }
import ./releases { ReleaseId }
import ./version { Conflict, FeatureId, Version }

// What became of a change.
pub data Outcome {
  feature: FeatureId?,  // The one that it added, renamed or removed.
  position: Size,       // Changes that were made later have higher positions.
}

// A version, and how it came about.
pub type State {
  pub readonly version: Version = Version.new(),
  pub readonly outcomes: Map<FragmentId, Outcome> = Map(),
  next_position: Size = 0,
}

// The state before the first release.
pub fn State.new() -> State { State {} }

// Applies the release's fragments in order. One that doesn't fit yet, such as a rename of a feature
// that a later fragment adds, is tried again after the others.
pub fn State.advance(edit self, project: Project, release: ReleaseId) {
  var waiting = Set.of(project.listed[release].filter(id => not @outcomes.has(id)))
  while not waiting.is_empty() {
    round = waiting.keys().sorted()
    var problems = List<Problem>()
    for id in round {
      @make(project, id) catch conflict {
        message = "in {project.releases.name(release)}, {conflict.reason}"
        problems.push(project.fragments[id].problem(message))
        continue
      }

      waiting.swap_remove(id)
    }

    if waiting.size == round.size { fail Invalid { problems } }
  }
}

// A change that conflicts leaves the state as it was, so it can be tried again.
fn State.make(edit self, project: Project, id: FragmentId) {
  var feature: FeatureId? = none
  match project.fragments[id].change {
    :adds(name) => {
      @version.set_name(id, name)
      feature = id
    }
    :renames(old_name, new_name) => {
      renamed = @find_feature(old_name)
      @version.set_name(renamed, new_name)
      feature = renamed
    }
    :removes(name) => {
      removed = @find_feature(name)
      @version.remove(removed)
      feature = removed
    }
    :fixes(bug) => @version.fix(bug, id)
  }

  @outcomes[id] = Outcome { feature, position: @next_position }
  @next_position += 1
}

fn State.find_feature(self, name: Str) -> FeatureId {
  @version.feature_called(name) else fail Conflict { reason: "no feature is called `{name}`" }
}
