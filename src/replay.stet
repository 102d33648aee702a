// Works out what a release has, by applying its fragments to the release that it follows.
import ./problems { Invalid, Problem }
import ./project { FragmentId, Project }
import ./releases { ReleaseId }
import ./version { Conflict, FeatureId, Version }

// What became of a change, which is any fragment but an undo. An undo only switches a change off,
// and an undo of that undo switches it on again.
pub data Outcome {
  is_in_effect: Bool,
  feature: FeatureId?,   // The one that it added, renamed or removed.
  cause: FragmentId,     // The fragment that last switched it: itself, or an undo.
  release: ReleaseId,    // Where that happened.
  position: Size,        // Changes that were switched later have higher positions.
  first_position: Size,  // The position at which it was first made.
}

// A version, and how it came about.
pub type State {
  pub readonly version: Version = Version.new(),
  pub readonly outcomes: Map<FragmentId, Outcome> = Map(),
  undos: Set<FragmentId> = Set(),
  next_position: Size = 0,
}

// The state before the first release.
pub fn State.new() -> State { State {} }

fn State.is_in_effect(self, change: FragmentId) -> Bool {
  @outcomes.get(change) is some(outcome) and outcome.is_in_effect
}

// Applies the release's fragments in order. One that doesn't fit yet, such as a rename of a feature
// that a later fragment adds, is tried again after the others.
pub fn State.advance(edit self, project: Project, release: ReleaseId) {
  var waiting = Set.of(project.listed[release].filter(id => not @inherits(project, id)))
  while not waiting.is_empty() {
    round = waiting.keys().sorted()
    var problems = List<Problem>()
    for id in round {
      @apply(project, id, release, waiting) catch conflict {
        message = "in {project.releases.name(release)}, {conflict.reason}"
        problems.push(project.fragments[id].problem(message))
        continue
      }

      waiting.swap_remove(id)
    }

    if waiting.size == round.size { fail Invalid { problems } }
  }
}

// Listing a release that inherits the change anyway does nothing. That doesn't go for a change that
// a removal or a rename has since reversed, where the maintainer may expect it to be made again.
fn State.inherits(self, project: Project, id: FragmentId) -> Bool {
  @is_in_effect(id) and match project.fragments[id].change {
    :adds(_) => @version.names.has(id)
    :renames(old_name, _) => @version.feature_called(old_name) != @outcomes[id].feature
    :removes(_) | :fixes(_) | :undoes(_) => true
  }
}

// A fragment that conflicts leaves the state as it was, so it can be tried again.
fn State.apply(
  edit self,
  project: Project,
  id: FragmentId,
  release: ReleaseId,
  waiting: Set<FragmentId>,
) {
  claim if fails { identical(self, old self) }

  if @is_in_effect(id) {
    fail Conflict { reason: "it can't be made a second time: undo what reversed it instead" }
  }

  if project.undo_targets.get(id) is some(target) {
    if waiting.has(target) or not (@outcomes.has(target) or @undos.has(target)) {
      fail Conflict { reason: "{project.fragments[target].name} isn't there to undo" }
    }
  }

  // Each undo here was applied after its target, so they can't form a cycle.
  var change = id, is_in_effect = true
  while project.undo_targets.get(change) is some(target) {
    change = target
    is_in_effect = not is_in_effect
  }

  if is_in_effect != @is_in_effect(change) {
    feature = if is_in_effect { @make(project, change) } else { @unmake(project, change) }
    @outcomes[change] = Outcome {
      is_in_effect,
      feature,
      cause: id,
      release,
      position: @next_position,
      first_position: @outcomes.get(change)?.first_position else @next_position,
    }

    @next_position += 1
  }

  if change != id { @undos.add(id) }
}

// Returns the feature that was added, renamed or removed.
fn State.make(edit self, project: Project, change: FragmentId) -> FeatureId? {
  match project.fragments[change].change {
    :adds(name) => {
      if @outcomes.has(change) { @version.restore(change) } else { @version.set_name(change, name) }
      change
    }
    :renames(old_name, new_name) => {
      feature = @find_feature(old_name)
      @version.set_name(feature, new_name)
      feature
    }
    :removes(name) => {
      feature = @find_feature(name)
      @version.remove(feature)
      feature
    }
    :fixes(bug) => {
      @version.fix(bug, change)
      none
    }
    :undoes(_) => panic("an undo isn't a change")
  }
}

// Reverses a change that's in effect, and returns the same feature as `make` did.
fn State.unmake(edit self, project: Project, change: FragmentId) -> FeatureId? {
  changed = @outcomes[change].feature
  match (project.fragments[change].change, changed) {
    (:adds(_), some(feature)) => @version.remove(feature)
    (:renames(old_name, new_name), some(feature)) => {
      if @version.feature_called(new_name) != feature {
        fail Conflict { reason: "`{new_name}` has since been renamed or removed" }
      }

      @version.set_name(feature, old_name)
    }
    (:removes(_), some(feature)) => @version.restore(feature)
    (:fixes(bug), none) => @version.unfix(bug)
    else => panic("`make` returns a feature for every change but a fix")
  }

  changed
}

fn State.find_feature(self, name: Str) -> FeatureId {
  @version.feature_called(name) else fail Conflict { reason: "no feature is called `{name}`" }
}
