// What README.md says that fragments mean, for the claims in replay.stet. None of this runs.
part of replay

type Effect = names(FeatureId, Text) | drops(FeatureId) | fixes(Text) | unfixes(Text)

pub spec fn State.is_on(self, change: FragmentId) -> Bool {
  @outcomes.get(change) is some(outcome) and outcome.is_in_effect
}

pub spec fn State.has_applied(self, id: FragmentId) -> Bool { @outcomes.has(id) or @undos.has(id) }

// A change wants to be in effect, and an undo wants the opposite of a target that's been applied.
spec fn State.wish(self, project: Project, id: FragmentId) -> Aim? {
  target = project.undo_targets.get(id) else return Aim { change: id, is_in_effect: true }
  if @outcomes.has(target) { return Aim { change: target, is_in_effect: false } }
  undone = try @undos.get(target)
  Aim { change: undone.change, is_in_effect: not undone.is_in_effect }
}

// The feature with this name, unless the change was first made to another.
spec fn State.meant(self, name: Text, change: FragmentId) -> FeatureId? {
  feature = try @version.feature_called(name)
  if @outcomes.get(change) is some(earlier) and earlier.feature != feature { none } else { feature }
}

// What switching a change would do, if its feature can be found.
spec fn State.effect(self, project: Project, aim: Aim) -> Effect? {
  earlier = @outcomes.get(aim.change)
  match ((try project.fragments.get(aim.change)).change, aim.is_in_effect) {
    (:adds(name), true) if earlier is none => :names(aim.change, name)
    (:adds(_), true) => :names(aim.change, try @version.final_names.get(aim.change))
    (:adds(_), false) => :drops(try (try earlier).feature)
    (:renames(from, to), true) | (:renames(to, from), false) =>
      :names(try @meant(from, aim.change), to)
    (:removes(name), true) => :drops(try @meant(name, aim.change))
    (:removes(_), false) => {
      feature = try (try earlier).feature
      :names(feature, try @version.final_names.get(feature))
    }
    (:fixes(bug), true) => :fixes(bug)
    (:fixes(bug), false) => :unfixes(bug)
    (:undoes(_), _) => none
  }
}

// Anything else is a contradiction.
spec fn State.allows(self, project: Project, aim: Aim) -> Bool {
  @is_on(aim.change) != aim.is_in_effect and match @effect(project, aim) {
    some(:names(_, name)) => @version.feature_called(name) is none
    some(:drops(feature)) => @version.names.has(feature)
    some(:fixes(bug)) => not @version.fixes.has(bug)
    some(:unfixes(_)) => true
    none => false
  }
}

// The effect is the only difference between the two versions.
spec fn differ_by(before: Version, after: Version, effect: Effect?, change: FragmentId) -> Bool {
  has_names = every feature: FeatureId {
    match effect {
      some(:names(named, name)) if named == feature => after.names.get(feature) == name
      some(:drops(dropped)) if dropped == feature => not after.names.has(feature)
      else => after.names.get(feature) == before.names.get(feature)
    }
  }

  remembers_names = every feature: FeatureId {
    if effect is some(:drops(dropped)) and dropped == feature {
      after.final_names.get(feature) == before.names.get(feature)
    } else {
      after.final_names.get(feature) == before.final_names.get(feature)
    }
  }

  has_names and remembers_names and every bug: Text {
    match effect {
      some(:fixes(fixed)) if fixed == bug => after.fixes.get(bug) == change
      some(:unfixes(unfixed)) if unfixed == bug => not after.fixes.has(bug)
      else => after.fixes.get(bug) == before.fixes.get(bug)
    }
  }
}

pub spec fn is_fix_of(project: Project, id: FragmentId, bug: Text) -> Bool {
  project.fragments.get(id) is some(fragment) and fragment.change == :fixes(bug)
}

pub spec fn is_addition(project: Project, id: FragmentId) -> Bool {
  project.fragments.get(id) is some(fragment) and fragment.change is :adds(_)
}

pub spec fn is_removal(project: Project, id: FragmentId) -> Bool {
  project.fragments.get(id) is some(fragment) and fragment.change is :removes(_)
}

// The fragment is a removal that found this feature under its name, and it's still in effect.
pub spec fn State.removes(self, project: Project, id: FragmentId, feature: FeatureId) -> Bool {
  is_removal(project, id) and @is_on(id) and @outcomes[id].feature == feature
}

// The version has just the fixes that are in effect.
spec fn State.has_right_fixes(self, project: Project) -> Bool {
  (every bug, fix in @version.fixes { @is_on(fix) and is_fix_of(project, fix, bug) })
    and every fix, outcome in @outcomes {
      if outcome.is_in_effect and project.fragments.get(fix)?.change is some(:fixes(bug)) {
        @version.fixes.get(bug) == fix
      }
    }
}

// The version has just the features whose addition is in effect, and whose removal isn't.
spec fn State.has_right_features(self, project: Project) -> Bool {
  (every feature, _ in @version.names { @is_on(feature) and is_addition(project, feature) })
    and (every id, outcome in @outcomes {
      if is_addition(project, id) {
        outcome.feature == id
          and (not outcome.is_in_effect
            or @version.names.has(id)
            or any removal, _ in @outcomes { @removes(project, removal, id) })
      }
    })
    and every id, outcome in @outcomes {
      if is_removal(project, id) and outcome.is_in_effect {
        outcome.feature is some(feature)
          and not @version.names.has(feature)
          and @is_on(feature)
          and is_addition(project, feature)
          and every other, _ in @outcomes { other == id or not @removes(project, other, feature) }
      }
    }
}

// A change is only out of effect if a fragment that undoes it has been applied.
spec fn State.has_right_undos(self, project: Project) -> Bool {
  (every change, outcome in @outcomes {
    not project.undo_targets.has(change) and (outcome.is_in_effect or @has_undo_of(project, change))
  })
    and every undo, aim in @undos {
      @has_undo_of(project, aim.change)
        and project.undo_targets.get(undo) is some(target)
        and (project.undo_targets.has(target) or (aim.change == target and not aim.is_in_effect))
    }
}

spec fn State.has_undo_of(self, project: Project, change: FragmentId) -> Bool {
  any undo, _ in @undos { project.undo_targets.get(undo) == change }
}

pub spec fn State.is_sound(self, project: Project) -> Bool {
  @has_right_fixes(project) and @has_right_features(project) and @has_right_undos(project)
}

// Since `before`, only listed fragments have been applied, and the rest of them are waiting.
spec fn State.is_partway(
  self,
  before: State,
  listed: [FragmentId],
  waiting: Set<FragmentId>,
) -> Bool {
  every id: FragmentId {
    if listed.has(id) {
      @has_applied(id) or waiting.has(id)
    } else {
      @has_applied(id) == before.has_applied(id) and not waiting.has(id)
    }
  }
}

spec fn undoes_no_undo(project: Project, listed: [FragmentId]) -> Bool {
  every id in listed {
    if project.undo_targets.get(id) is some(target) { not project.undo_targets.has(target) }
  }
}

// Once an undo is done with, its change is out of effect and can't land again.
spec fn State.keeps_undone(
  self,
  project: Project,
  listed: [FragmentId],
  waiting: Set<FragmentId>,
) -> Bool {
  every id in listed {
    if project.undo_targets.get(id) is some(change) and not waiting.has(id) {
      not @is_on(change) and not waiting.has(change)
    }
  }
}
