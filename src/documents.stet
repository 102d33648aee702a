// The finished documents, with their titles.
import ./guide { Guide }
import ./history { History }
import ./markdown
import ./net { Difference }
import ./releases { ReleaseId, Releases }
import ./replay { State }

// Every real difference but a quiet fix has its heading and its bullet in the text.
spec fn tells_all(text: [u8], history: History, start: State, target: State) -> Bool {
  every difference: Difference {
    if net.is_real(difference, start.version, target.version, history.scopes)
        and not guide.is_quiet_fix(difference, history.project, target.version) {
      markdown.announces(text, difference)
    }
  }
}

pub fn upgrade_guide(history: History, from: ReleaseId, to: ReleaseId) -> Text {
  spec start = history.state_at(from)
  spec target = history.state_at(to)
  claim result
    == guide_title(history.project.releases, from, to)
      + markdown.sections(guide.between(history, start, target), 2)
  claim tells_all(result, history, start, target)

  // I keep each of my fixes, or read a warning that names it.
  claim every bug, _ in start.version.fixes {
    target.version.fixes.has(bug)
      or (result.contains(" Warning: fixes that you lose\n") and result.contains("- **{bug}**"))
  } by {
    prove target.version.fixes.has(bug) or markdown.announces(result, :lost(bug))
  }

  // The same from the fragments alone: a fix that never reached the target's branch is called out.
  claim every fix, fragment in history.project.fragments {
    if fragment.change is :fixes(bug)
        and history.project.upholds(from, fix)
        and not any other, _ in history.project.fragments {
          history.project.carries(to, other) and replay.is_fix_of(history.project, other, bug)
        } {
      markdown.announces(result, :lost(bug))
    }
  }

  changes = guide.between(history, history.state_at(from), history.state_at(to))
  guide_title(history.project.releases, from, to) + markdown.sections(changes, 2)
}

fn guide_title(releases: Releases, from: ReleaseId, to: ReleaseId) -> Text {
  span = "from {releases.name(from)} to {releases.name(to)}"
  fork = releases.common_ancestor(from, to)
  if fork == from { return markdown.heading(1, "Upgrading {span}") }
  if fork == to { return markdown.heading(1, "Downgrading {span}") }

  markdown.heading(1, "Moving {span}")
    + "\nThese versions are on different branches, which parted after {releases.name(fork)}.\n"
}

pub fn release_notes(history: History, release: ReleaseId) -> Text {
  spec start = history.state_before(release)
  spec target = history.state_at(release)
  claim result.ends_with(markdown.sections(guide.between(history, start, target), 2))
  claim tells_all(result, history, start, target)

  changes = guide.between(history, history.state_before(release), history.state_at(release))
  notes_text(history.project.releases, release, changes, 1)
}

pub data AllNotes {
  changelog: Text,  // Every release's notes, starting with the last one that's listed.
  by_release: List<Text>,
}

pub fn all_notes(history: History) -> AllNotes {
  releases = history.project.releases
  var chapters = List<Text>.filled(releases.all.size, "")
  var by_release = List<Text>.filled(releases.all.size, "")
  history.each_release((release, before, after) => {
    changes = guide.between(history, before, after)
    chapters[release] = notes_text(releases, release, changes, 2)
    by_release[release] = notes_text(releases, release, changes, 1)
  })

  AllNotes {
    changelog: "{markdown.heading(1, "Release notes")}\n{chapters.reversed().join("\n")}",
    by_release,
  }
}

fn notes_text(releases: Releases, release: ReleaseId, changes: Guide, level: Size) -> Text {
  claim result.ends_with(markdown.sections(changes, level + 1))
  claim every entry in changes.entries {
    entry.is_quiet or markdown.announces(result, entry.difference)
  }

  var text = markdown.heading(level, releases.name(release))
  if releases.all[release].parent is some(parent) { text += "\nFollows {releases.name(parent)}.\n" }
  text + markdown.sections(changes, level + 1)
}
