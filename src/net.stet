// The net change between two versions. It depends only on what each one has, and not on the
// releases between them, so it's the same across branches and backward.
import ./project { FragmentId }
import ./scopes { Scopes }
import ./version { FeatureId, Version }

pub type Difference =
  | lost(bug: Text)
  | removed(feature: FeatureId, name: Text)
  | renamed(feature: FeatureId, old_name: Text, new_name: Text)
  | added(feature: FeatureId, name: Text)
  | fixed(bug: Text)

// A fix is no news once its feature is gone, and would give away a feature that came and went.
pub fn is_moot(fix: FragmentId, target: Version, scopes: Scopes) -> Bool {
  scopes.get(fix) is some(feature) and not target.names.has(feature)
}

// What it means for a guide to be right to list a difference.
pub spec fn is_real(
  difference: Difference,
  start: Version,
  target: Version,
  scopes: Scopes,
) -> Bool {
  match difference {
    :lost(bug) => start.fixes.has(bug) and not target.fixes.has(bug)
    :removed(feature, name) => start.names.get(feature) == name and not target.names.has(feature)
    :renamed(feature, old_name, new_name) => old_name != new_name
      and start.names.get(feature) == old_name
      and target.names.get(feature) == new_name
    :added(feature, name) => not start.names.has(feature) and target.names.get(feature) == name
    :fixed(bug) => not start.fixes.has(bug)
      and target.fixes.get(bug) is some(fix)
      and (if scopes.get(fix) is some(feature) { target.names.has(feature) } else { true })
  }
}

pub fn between(start: Version, target: Version, scopes: Scopes) -> Set<Difference> {
  claim every difference: Difference {
    result.has(difference) == is_real(difference, start, target, scopes)
  }

  lost(start, target)
    .union(removed(start, target))
    .union(renamed(start, target))
    .union(added(start, target))
    .union(fixed(start, target, scopes))
}

fn lost(start: Version, target: Version) -> Set<Difference> {
  claim every difference: Difference {
    result.has(difference) == (difference is :lost(_) and is_real(difference, start, target, Map()))
  }

  var found = Set<Difference>()
  for bug, _ in start.fixes {
    invariant every difference: Difference {
      found.has(difference)
        == (difference is :lost(key)
          and not _rest.has(key)
          and is_real(difference, start, target, Map()))
    }

    if not target.fixes.has(bug) { found.add(:lost(bug)) }
  }

  found
}

fn removed(start: Version, target: Version) -> Set<Difference> {
  claim every difference: Difference {
    result.has(difference)
      == (difference is :removed(_, _) and is_real(difference, start, target, Map()))
  }

  var found = Set<Difference>()
  for feature, name in start.names {
    invariant every difference: Difference {
      found.has(difference)
        == (difference is :removed(key, _)
          and not _rest.has(key)
          and is_real(difference, start, target, Map()))
    }

    if not target.names.has(feature) { found.add(:removed(feature, name)) }
  }

  found
}

fn renamed(start: Version, target: Version) -> Set<Difference> {
  claim every difference: Difference {
    result.has(difference)
      == (difference is :renamed(_, _, _) and is_real(difference, start, target, Map()))
  }

  var found = Set<Difference>()
  for feature, old_name in start.names {
    invariant every difference: Difference {
      found.has(difference)
        == (difference is :renamed(key, _, _)
          and not _rest.has(key)
          and is_real(difference, start, target, Map()))
    }

    new_name = target.names.get(feature) else continue
    if new_name != old_name { found.add(:renamed(feature, old_name, new_name)) }
  }

  found
}

fn added(start: Version, target: Version) -> Set<Difference> {
  claim every difference: Difference {
    result.has(difference)
      == (difference is :added(_, _) and is_real(difference, start, target, Map()))
  }

  var found = Set<Difference>()
  for feature, name in target.names {
    invariant every difference: Difference {
      found.has(difference)
        == (difference is :added(key, _)
          and not _rest.has(key)
          and is_real(difference, start, target, Map()))
    }

    if not start.names.has(feature) { found.add(:added(feature, name)) }
  }

  found
}

fn fixed(start: Version, target: Version, scopes: Scopes) -> Set<Difference> {
  claim every difference: Difference {
    result.has(difference)
      == (difference is :fixed(_) and is_real(difference, start, target, scopes))
  }

  var found = Set<Difference>()
  for bug, fix in target.fixes {
    invariant every difference: Difference {
      found.has(difference)
        == (difference is :fixed(key)
          and not _rest.has(key)
          and is_real(difference, start, target, scopes))
    }

    if not start.fixes.has(bug) and not is_moot(fix, target, scopes) { found.add(:fixed(bug)) }
  }

  found
}
