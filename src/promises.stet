// The rules in NOTES.md, from the side of someone who reads a guide. They hold for any exact guide,
// and `guide.between` is proved to return one.
import ./guide { Guide }
import ./net { Difference }
import ./scopes { Scopes }
import ./version { FeatureId, Version }

pub data Upgrade { start: Version, target: Version, scopes: Scopes, guide: Guide }

spec fn Upgrade.has_exact_guide(self) -> Bool { @guide.is_exact(@start, @target, @scopes) }

spec fn mentions(difference: Difference, feature: FeatureId) -> Bool {
  match difference {
    :removed(other, _) | :renamed(other, _, _) | :added(other, _) => other == feature
    :lost(_) | :fixed(_) => false
  }
}

pub proof fn a_fix_that_i_have_is_not_announced(upgrade: Upgrade, bug: Text) {
  require upgrade.has_exact_guide(), upgrade.start.fixes.has(bug)
  claim not upgrade.guide.lists(:fixed(bug))
}

pub proof fn i_keep_each_fix_or_am_warned(upgrade: Upgrade, bug: Text) {
  require upgrade.has_exact_guide(), upgrade.start.fixes.has(bug)
  claim upgrade.target.fixes.has(bug) or upgrade.guide.lists(:lost(bug))
}

pub proof fn what_came_and_went_is_not_mentioned(
  upgrade: Upgrade,
  feature: FeatureId,
  listed: Difference,
) {
  require upgrade.has_exact_guide(), upgrade.guide.lists(listed)
  require not upgrade.start.names.has(feature), not upgrade.target.names.has(feature)
  claim not mentions(listed, feature)
  claim if listed is :fixed(bug) { upgrade.scopes.get(upgrade.target.fixes[bug]) != feature }
}

pub proof fn renames_appear_as_one(upgrade: Upgrade, feature: FeatureId, was: Text, now: Text) {
  require upgrade.has_exact_guide()
  require upgrade.start.names.get(feature) == was, upgrade.target.names.get(feature) == now
  claim every difference: Difference {
    (upgrade.guide.lists(difference) and mentions(difference, feature))
      == (was != now and difference == :renamed(feature, was, now))
  }
}

pub proof fn no_feature_vanishes_unmentioned(upgrade: Upgrade, feature: FeatureId, name: Text) {
  require upgrade.has_exact_guide(), upgrade.start.names.get(feature) == name
  claim upgrade.target.names.has(feature) or upgrade.guide.lists(:removed(feature, name))
}
