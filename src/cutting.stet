// Works out the files as they'll be once a release is cut. A draft is read from those same files.
import ./fragments
import ./history { History }
import ./problems { BadRequest, Invalid }
import ./project { FragmentId, Project, SourceFile, Sources }
import ./releases { ReleaseId, Releases }
import ./scopes { Search }
import ./text_file

pub data Request {
  version: Text,
  parent: Text,
  also: List<Text> = [],
  only: List<Text> = [],
  from: Text? = none,  // Where a guide to the new release starts.
}

pub data LeftBehind { fragment: Text, bug: Text }

// The files as cut, and what they say.
pub type Cut {
  pub readonly sources: Sources,
  pub readonly history: History,
  pub readonly left_behind: List<LeftBehind>,
}

pub fn plan(before: Sources, request: Request) -> Cut {
  // None of my text is lost.
  claim if succeeds {
    result.sources.releases_text.starts_with(before.releases_text)
      and result.sources.files.size == before.files.size
      and every id, file in result.sources.files {
        file.name == before.files[id].name and text_file.keeps_all(before.files[id].text, file.text)
      }
  }

  request.check(releases.parse(before.releases_text))
  named = Set.of((request.also + request.only).map(name => find_fragment(before.files, name)))

  var after = before, takes_any = false
  for id, fragment in project.parse_fragments(before.files) {
    if fragment.releases.has(request.version) {
      takes_any = true
    } else if named.has(id) or (request.only.is_empty() and fragment.releases.is_empty()) {
      takes_any = true
      after.files[id].text = fragments.with_release(before.files[id].text, request.version)
    }
  }

  if not takes_any {
    fail BadRequest { message: "there's nothing for {request.version} to take" }
  }

  line = "{request.version} follows {request.parent}"
  after.releases_text = text_file.with_line(before.releases_text, line)
  history = History.of(after)
  release = history.project.releases.find(request.version) else panic("its line was just added")
  check_scopes_stay(history, release)

  // A backport leaves fixes behind on purpose.
  wanted = if request.only.is_empty() { fixes_at_ends(history) } else { Set<FragmentId>() }
  left_behind = missed_fixes(history, release, wanted)
  Cut { sources: after, history, left_behind }
}

// Returns the fixes that are in effect in any release that nothing follows.
fn fixes_at_ends(history: History) -> Set<FragmentId> {
  followers = history.project.releases.followers()
  var fixes = Set<FragmentId>()
  history.each_release((release, _, state) => {
    if followers[release].is_empty() { fixes.extend(state.version.fixes.values()) }
  })

  fixes
}

// Returns the wanted fixes for whose bugs the release carries no fix, not even one that it has
// undone.
fn missed_fixes(history: History, release: ReleaseId, wanted: Set<FragmentId>) -> List<LeftBehind> {
  claim every warning: LeftBehind {
    result.has(warning) == any id, fragment in history.project.fragments {
      wanted.has(id)
        and fragment.name == warning.fragment
        and fragment.change == :fixes(warning.bug)
        and not carries_fix(history.project, release, warning.bug)
    }
  }

  carried = carried_bugs(history, release)
  var missed = List<LeftBehind>()
  for id, fragment in history.project.fragments {
    if fragment.change is :fixes(bug) and wanted.has(id) and not carried.has(bug) {
      missed.push(LeftBehind { fragment: fragment.name, bug })
    }
  }

  missed
}

spec fn carries_fix(project: Project, release: ReleaseId, bug: Text) -> Bool {
  any id, fragment in project.fragments {
    project.carries(release, id) and fragment.change == :fixes(bug)
  }
}

fn carried_bugs(history: History, release: ReleaseId) -> Set<Text> {
  claim every bug: Text {
    result.has(bug) == carries_fix(history.project, release, bug)
  }

  state = history.state_at(release)
  var bugs = Set<Text>()
  for id, fragment in history.project.fragments {
    invariant every bug: Text {
      bugs.has(bug) == any earlier, fix in history.project.fragments {
        earlier < id and state.has_applied(earlier) and fix.change == :fixes(bug)
      }
    }

    if fragment.change is :fixes(bug) and state.carries(id) { bugs.add(bug) }
  }

  bugs
}

// A fix's feature depends on all of its releases, so a new one could change the notes of the
// others. The files from before the cut can't be asked, since they needn't pass `check`.
fn check_scopes_stay(history: History, new_release: ReleaseId) {
  var earlier = Search.new()
  history.each_release((release, _, state) => {
    if release != new_release { earlier.look_in(history.project, release, state.version) }
  })

  name = history.project.releases.name(new_release)
  message = "with {name}, \"in:\" would mean another feature than in its earlier releases"
  problems =
    earlier.disputed(history.scopes).map(fix => history.project.fragments[fix].problem(message))
  if not problems.is_empty() { fail Invalid { problems } }
}

fn Request.check(self, tree: Releases) {
  if not @also.is_empty() and not @only.is_empty() {
    fail BadRequest { message: "--also can't be used with --only" }
  }

  if not releases.is_name(@version) { fail BadRequest { message: releases.name_rule } }
  if tree.find(@version) is not none {
    fail BadRequest { message: "{@version} is already in {releases.file}" }
  }

  _ = tree.find_requested(@parent)
  if @from is some(from) { _ = tree.find_requested(from) }
}

fn find_fragment(files: [SourceFile], name: Str) -> FragmentId {
  file_name = "{name}{fragments.extension}"
  files.find_where(file => file.name == name)
    else files.find_where(file => file.name == file_name)
    else fail BadRequest { message: "there's no fragment called {name}" }
}
