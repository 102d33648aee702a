// The net change between two versions. It depends only on what each one has, and not on the
// releases between them, so it's the same across branches and backward.
import ./project { FragmentId }
import ./scopes { Scopes }
import ./version { FeatureId, Version }

pub type Difference =
  | lost(bug: Text)
  | removed(feature: FeatureId, name: Text)
  | renamed(feature: FeatureId, old_name: Text, new_name: Text)
  | added(feature: FeatureId, name: Text)
  | fixed(bug: Text)

// A fix is no news once its feature is gone, and would give away a feature that came and went.
pub fn is_moot(fix: FragmentId, target: Version, scopes: Scopes) -> Bool {
  scopes.get(fix) is some(feature) and not target.names.has(feature)
}

pub fn between(start: Version, target: Version, scopes: Scopes) -> Set<Difference> {
  var differences = Set<Difference>()
  for feature, old_name in start.names {
    match target.names.get(feature) {
      none => differences.add(:removed(feature, old_name))
      some(new_name) => if new_name != old_name {
        differences.add(:renamed(feature, old_name, new_name))
      }
    }
  }

  for feature, name in target.names {
    if not start.names.has(feature) { differences.add(:added(feature, name)) }
  }

  for bug, _ in start.fixes {
    if not target.fixes.has(bug) { differences.add(:lost(bug)) }
  }

  for bug, fix in target.fixes {
    if not start.fixes.has(bug) and not is_moot(fix, target, scopes) {
      differences.add(:fixed(bug))
    }
  }

  differences
}
