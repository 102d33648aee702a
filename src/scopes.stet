// Finds the feature that a fix's "in:" line means. A backport's feature may go by another name on
// the old branch, so it's enough for the name to be known in one of the fix's releases.
import ./problems { Invalid, Problem }
import ./project { FragmentId, Project }
import ./releases { ReleaseId }
import ./version { FeatureId, Version }

// For each released fix that has an "in:" line, the feature that it mends.
pub type Scopes = Map<FragmentId, FeatureId>

// The features that have the name in one of the fix's releases, and those that used to have it.
type Candidates { present: Set<FeatureId> = Set(), past: Set<FeatureId> = Set() }

fn Candidates.best(self) -> List<FeatureId> {
  if @present.is_empty() { @past.keys() } else { @present.keys() }
}

pub type Search { candidates: Map<FragmentId, Candidates> = Map() }

pub fn Search.new() -> Search { Search {} }

pub fn Search.look_in(edit self, project: Project, release: ReleaseId, version: Version) {
  for fix in project.listed[release] {
    name = project.fragments[fix].scope else continue
    edit found = @candidates.get_or_insert(fix, Candidates {})
    if version.feature_called(name) is some(feature) { found.present.add(feature) }
    if version.last_called(name) is some(feature) { found.past.add(feature) }
  }
}

// Call this after looking in every release.
pub fn Search.finish(self, project: Project) -> Scopes {
  var scopes: Scopes = Map(), problems = List<Problem>()
  for fix, found in @candidates {
    fragment = project.fragments[fix]
    match found.best() {
      [feature] => scopes[fix] = feature
      [] => problems.push(fragment.problem("\"in:\" names no feature in its releases"))
      else => problems.push(fragment.problem("\"in:\" names different features in its releases"))
    }
  }

  problems += misplaced_fixes(project, scopes)
  if not problems.is_empty() { fail Invalid { problems } }
  scopes
}

// Returns the fixes that mean one feature in the releases looked in, and another in `scopes`.
pub fn Search.disputed(self, scopes: Scopes) -> List<FragmentId> {
  @candidates.keys()
    .sorted()
    .filter(fix => @candidates[fix].best() is [feature] and scopes[fix] != feature)
}

// Finds fixes that list a release on a branch that never had their feature.
fn misplaced_fixes(project: Project, scopes: Scopes) -> List<Problem> {
  var problems = List<Problem>()
  for release, listed in project.listed {
    lineage = Set.of(project.releases.lineage(release).map(id => copy project.releases.name(id)))
    for fix in listed {
      feature = scopes.get(fix) else continue
      if project.fragments[feature].releases.any(name => lineage.has(name)) { continue }
      message = "{project.releases.name(release)} never had the feature that it fixes"
      problems.push(project.fragments[fix].problem(message))
    }
  }

  problems
}
