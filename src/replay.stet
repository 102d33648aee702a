// Works out what a release has, by applying its fragments to the release that it follows.
part meaning

import ./problems { Invalid, Problem }
import ./project { FragmentId, Project }
import ./releases { ReleaseId }
import ./version { Conflict, FeatureId, Version }

// What became of a change, which is any fragment but an undo. An undo only switches a change off,
// and an undo of that undo switches it on again.
pub data Outcome {
  is_in_effect: Bool,
  feature: FeatureId?,  // The one that it added, renamed or removed.
  cause: FragmentId,    // The fragment that last switched it: itself, or an undo.
  release: ReleaseId,   // Where that happened.
  position: Size,       // Changes that were switched later have higher positions.

  // Where it was first made.
  first_release: ReleaseId,
  first_position: Size,
}

// The change that a fragment switches, and which way.
pub data Aim { change: FragmentId, is_in_effect: Bool }

// A version, and how it came about.
pub type State {
  pub readonly version: Version = Version.new(),
  pub readonly outcomes: Map<FragmentId, Outcome> = Map(),
  undos: Map<FragmentId, Aim> = Map(),  // Those that have been applied.
  next_position: Size = 0,
}
  claim every _, aim in @undos { @outcomes.has(aim.change) }

// The state before the first release.
pub fn State.new() -> State { State {} }

fn State.is_in_effect(self, change: FragmentId) -> Bool {
  @outcomes.get(change) is some(outcome) and outcome.is_in_effect
}

pub fn State.carries(self, id: FragmentId) -> Bool { @past_aim(id) is not none }

// Applies the release's fragments in order. One that doesn't fit yet, such as a rename of a feature
// that a later fragment adds, is tried again after the others.
pub fn State.advance(edit self, project: Project, release: ReleaseId) {
  require release < project.listed.size
  claim if (old self).is_sound(project) { @is_sound(project) }

  // None of the release's fragments is passed over, and no other is applied.
  claim if succeeds {
    every id: FragmentId {
      @has_applied(id) == ((old self).has_applied(id) or project.listed[release].has(id))
    }
  }

  // What it undoes ends up out of effect, unless it also undoes an undo.
  spec listed = project.listed[release]
  claim if succeeds and (old self).is_sound(project) and undoes_no_undo(project, listed) {
    every id in listed {
      if project.undo_targets.get(id) is some(change) { not @is_on(change) }
    }
  }

  var waiting = Set.of(project.listed[release].filter(id => not @inherits(project, id, release)))
  while not waiting.is_empty() {
    invariant if (old self).is_sound(project) { @is_sound(project) }
    invariant @is_partway(old self, listed, waiting)
    invariant if (old self).is_sound(project) and undoes_no_undo(project, listed) {
      @keeps_undone(project, listed, waiting)
    }

    round = waiting.keys().sorted()
    var problems = List<Problem>()
    for at, id in round {
      invariant every later in at..round.size { waiting.has(round[later]) }
      invariant if (old self).is_sound(project) { @is_sound(project) }
      invariant @is_partway(old self, listed, waiting)
      invariant if (old self).is_sound(project) and undoes_no_undo(project, listed) {
        @keeps_undone(project, listed, waiting)
      }

      @apply(project, id, release, waiting) catch conflict {
        message = "in {project.releases.name(release)}, {conflict.reason}"
        problems.push(project.fragments[id].problem(message))
        continue
      }

      waiting.swap_remove(id)
    }

    if waiting.size == round.size { fail Invalid { problems } }
  }
}

// Listing a release that inherits the change anyway does nothing. That doesn't go for a change that
// a removal or a rename has since reversed, where the maintainer may expect it to be made again.
fn State.inherits(self, project: Project, id: FragmentId, release: ReleaseId) -> Bool {
  claim if result { @has_applied(id) }
  claim if result and @has_right_undos(project) and project.undo_targets.get(id) is some(target) {
    not project.listed[release].has(target) and not @is_on(target)
  }

  aim = @past_aim(id) else return false
  @is_in_effect(aim.change) == aim.is_in_effect and match project.fragments[id].change {
    :adds(_) => @version.names.has(id)
    :renames(old_name, _) => @version.feature_called(old_name) != @outcomes[id].feature
    :removes(_) | :fixes(_) => true

    // If its target lands again here, it undoes that too.
    :undoes(_) => not project.listed[release].has(project.undo_targets[id])
  }
}

// Returns none if the fragment has never been applied.
fn State.past_aim(self, id: FragmentId) -> Aim? {
  if @outcomes.has(id) { Aim { change: id, is_in_effect: true } } else { @undos.get(id) }
}

fn State.aim(self, project: Project, id: FragmentId, waiting: Set<FragmentId>) -> Aim {
  target = project.undo_targets.get(id) else return Aim { change: id, is_in_effect: true }
  if not waiting.has(target) and @past_aim(target) is some(undone) {
    return Aim { ..undone, is_in_effect: not undone.is_in_effect }
  }

  fail Conflict { reason: "{project.fragments[target].name} isn't there to undo" }
}

// A fragment that conflicts leaves the state as it was, so it can be tried again.
fn State.apply(
  edit self,
  project: Project,
  id: FragmentId,
  release: ReleaseId,
  waiting: Set<FragmentId>,
) {
  claim if fails { identical(self, old self) }

  // It's refused just if it's a contradiction, or undoes a fragment that's still waiting.
  spec is_early = project.undo_targets.get(id) is some(target) and waiting.has(target)
  claim succeeds
    == (not is_early
      and not (old self).is_on(id)
      and (old self).wish(project, id) is some(wish)
      and (old self).allows(project, wish))

  // It does what it says, and nothing else.
  claim if succeeds and (old self).wish(project, id) is some(wish) {
    differ_by(old @version, @version, (old self).effect(project, wish), wish.change)
      and every other: FragmentId {
        @is_on(other)
          == if other == wish.change { wish.is_in_effect } else { (old self).is_on(other) }
      }
  }

  claim every other: FragmentId {
    @has_applied(other) == ((old self).has_applied(other) or (succeeds and other == id))
  }

  // The undo of a change switches that one off, and no other.
  claim if succeeds
      and (old self).has_right_undos(project)
      and project.undo_targets.get(id) is some(target)
      and not project.undo_targets.has(target) {
    every other: FragmentId {
      @is_on(other) == ((old self).is_on(other) and other != target)
    }
  }

  claim if (old self).has_right_fixes(project) { @has_right_fixes(project) }
  claim if (old self).has_right_features(project) { @has_right_features(project) }
  claim if (old self).has_right_undos(project) { @has_right_undos(project) }

  if @is_in_effect(id) {
    fail Conflict { reason: "it can't be made a second time: undo what reversed it instead" }
  }

  aim = @aim(project, id, waiting)
  Aim { change, is_in_effect } = aim
  if is_in_effect == @is_in_effect(change) {
    state = if is_in_effect { "back" } else { "undone" }
    fail Conflict { reason: "{project.fragments[change].name} is already {state}" }
  }

  feature = if is_in_effect { @make(project, change) } else { @unmake(project, change) }
  @outcomes[change] = Outcome {
    is_in_effect,
    feature,
    cause: id,
    release,
    position: @next_position,
    first_release: @outcomes.get(change)?.first_release else release,
    first_position: @outcomes.get(change)?.first_position else @next_position,
  }

  @next_position += 1
  if change != id { @undos[id] = aim }
}

// Returns the feature that was added, renamed or removed.
fn State.make(edit self, project: Project, change: FragmentId) -> FeatureId? {
  match project.fragments[change].change {
    :adds(name) => {
      if @outcomes.has(change) { @version.restore(change) } else { @version.set_name(change, name) }
      change
    }
    :renames(old_name, new_name) => {
      feature = @find_feature(old_name, change)
      @version.set_name(feature, new_name)
      feature
    }
    :removes(name) => {
      feature = @find_feature(name, change)
      @version.remove(feature)
      feature
    }
    :fixes(bug) => {
      @version.fix(bug, change)
      none
    }
    :undoes(_) => panic("an undo isn't a change")
  }
}

// Reverses a change that's in effect, and returns the same feature as `make` did.
fn State.unmake(edit self, project: Project, change: FragmentId) -> FeatureId? {
  changed = @outcomes[change].feature
  match (project.fragments[change].change, changed) {
    (:adds(_), some(feature)) => @version.remove(feature)
    (:renames(old_name, new_name), some(feature)) => {
      if @version.feature_called(new_name) != feature {
        fail Conflict { reason: "`{new_name}` has since been renamed or removed" }
      }

      @version.set_name(feature, old_name)
    }
    (:removes(_), some(feature)) => @version.restore(feature)
    (:fixes(bug), none) => @version.unfix(bug)
    else => panic("`make` returns a feature for every change but a fix")
  }

  changed
}

// A change that's made again is made to the same feature, and not to one that took its name.
fn State.find_feature(self, name: Str, change: FragmentId) -> FeatureId {
  feature = @version.feature_called(name)
    else fail Conflict { reason: "no feature is called `{name}`" }
  if @outcomes.get(change) is some(earlier) and earlier.feature != feature {
    fail Conflict { reason: "`{name}` has since passed to another feature" }
  }

  feature
}
