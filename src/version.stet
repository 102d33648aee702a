// What one version of the product has: its features, under their present names, and its fixes.
import ./project { FragmentId }

// A feature is known by the fragment that added it, so it stays the same feature through renames,
// and differs from a later one that takes its name.
pub type FeatureId = FragmentId

pub type Version {
  pub readonly names: Map<FeatureId, Text> = Map(),

  // Each bug that's fixed, and the fragment that fixes it.
  pub readonly fixes: Map<Text, FragmentId> = Map(),

  // The last feature to have had each name, even if it has since lost it.
  holders: Map<Text, FeatureId> = Map(),

  // What each feature was called when it was last removed.
  pub readonly final_names: Map<FeatureId, Text> = Map(),
}
  // A name leads back to its feature, so no two features share one.
  claim every feature, name in @names { @holders.get(name) == feature }

// Why a change can't be made to a version.
pub data Conflict { reason: Text }

pub fn Version.new() -> Version { Version {} }

pub fn Version.feature_called(self, name: Str) -> FeatureId? {
  claim every feature: FeatureId { (result == feature) == (@names.get(feature) == name) }

  holder = try @holders.get(name)
  if @names.get(holder) == name { holder } else { none }
}

pub fn Version.last_called(self, name: Str) -> FeatureId? { @holders.get(name) }

// Adds the feature under this name, or renames it if it's there already.
pub fn Version.set_name(edit self, feature: FeatureId, name: Str) {
  claim if fails { identical(self, old self) } else { @names.get(feature) == name }
  claim every other: FeatureId {
    other == feature or @names.get(other) == (old @names).get(other)
  }

  if @feature_called(name) is not none {
    fail Conflict { reason: "there's already a feature called `{name}`" }
  }

  @names[feature] = name
  @holders[name] = feature
}

pub fn Version.remove(edit self, feature: FeatureId) {
  name = @names.swap_remove(feature) else fail Conflict { reason: "the feature is already gone" }
  @final_names[feature] = name
}

// Brings back a feature that was removed, under the name that it had then.
pub fn Version.restore(edit self, feature: FeatureId) {
  name = @final_names.get(feature) else panic("only a removed feature is restored")
  @set_name(feature, name)
}

// A bug has one fix at a time. If it could have two, losing one of them would go unreported.
pub fn Version.fix(edit self, bug: Str, fragment: FragmentId) {
  if @fixes.has(bug) {
    fail Conflict { reason: "another fragment already fixes {bug}" }
  }

  @fixes[bug] = fragment
}

pub fn Version.unfix(edit self, bug: Str) { _ = @fixes.swap_remove(bug) }
