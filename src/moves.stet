// A reader's move from one version to another, which may cross branches or go backward.
import ./placeholders { Names }
import ./project { Project }
import ./replay { State }
import ./scopes { Scopes }
import ./version { FeatureId }

pub data Move { project: read Project, scopes: read Scopes, start: read State, target: read State }

// Returns the reader's names for a feature: the one in each of their two versions. A feature that's
// in only one of them has that name for both.
pub fn Move.names(self, subject: FeatureId?) -> Names? {
  feature = try subject
  (was, now) = (@start.version.names.get(feature), @target.version.names.get(feature))
  Names {
    old_name: was else now else "a former feature",
    new_name: now else was else "a former feature",
  }
}
