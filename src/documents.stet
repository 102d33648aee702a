// The finished documents, with their titles.
import ./guide
import ./history { History }
import ./markdown
import ./releases { ReleaseId, Releases }

pub fn upgrade_guide(history: History, from: ReleaseId, to: ReleaseId) -> Text {
  changes = guide.between(history.project, history.state_at(from), history.state_at(to))
  guide_title(history.project.releases, from, to) + markdown.sections(changes, 2)
}

fn guide_title(releases: Releases, from: ReleaseId, to: ReleaseId) -> Text {
  span = "from {releases.name(from)} to {releases.name(to)}"
  fork = releases.common_ancestor(from, to)
  if fork == from { return markdown.heading(1, "Upgrading {span}") }
  if fork == to { return markdown.heading(1, "Downgrading {span}") }

  markdown.heading(1, "Moving {span}")
    + "\nThese versions are on different branches, which parted after {releases.name(fork)}.\n"
}
