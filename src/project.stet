// The maintainers' files, read and checked against each other's names.
import ./fragments { Fragment }
import ./placeholders
import ./problems { Invalid, Problem }
import ./releases { ReleaseId, Releases }

pub type FragmentId = Size  // A position in `Project.fragments`.

pub data SourceFile { name: Text, text: Text }
pub data Sources { releases_text: Text, files: List<SourceFile> }

pub type Project {
  pub readonly releases: Releases,
  pub readonly fragments: List<Fragment>,

  // For each release, the fragments that list it.
  pub readonly listed: List<List<FragmentId>>,

  // For each fragment that undoes another, that other one.
  pub readonly undo_targets: Map<FragmentId, FragmentId>,
}
  // Just the undos have a target, and it's the fragment that they name.
  claim are_targets(@undo_targets, @fragments, @fragments.size)

// The fragment lists this release, or one that leads to it.
pub spec fn Project.carries(self, release: ReleaseId, id: FragmentId) -> Bool {
  any earlier, listed in @listed { @releases.leads_to(earlier, release) and listed.has(id) }
}

// The release carries the change, and no fragment that undoes it.
pub spec fn Project.upholds(self, release: ReleaseId, change: FragmentId) -> Bool {
  @carries(release, change)
    and not @undo_targets.has(change)
    and every undo, target in @undo_targets { target != change or not @carries(release, undo) }
}

// The order of `files` settles the order of the changes within a release.
pub fn parse(releases_text: Str, files: [SourceFile]) -> Project {
  // A release's list has just the fragments that name it.
  claim if succeeds {
    result.listed.size == result.releases.all.size and every release, listed in result.listed {
      every id, fragment in result.fragments {
        listed.has(id) == fragment.releases.has(result.releases.all[release].name)
      }
    }
  }

  tree = releases.parse(releases_text)
  parsed = parse_fragments(files)

  var problems = List<Problem>()
  listed = list_by_release(tree, parsed, edit problems)
  undo_targets = find_undo_targets(parsed, edit problems)
  problems += stray_placeholders(parsed, undo_targets)
  if not problems.is_empty() { fail Invalid { problems } }

  Project { releases: tree, fragments: parsed, listed, undo_targets }
}

pub fn parse_fragments(files: [SourceFile]) -> List<Fragment> {
  var parsed = List<Fragment>(), problems = List<Problem>()
  for file in files {
    parsed.push(fragments.parse(file.name, file.text)) catch problem { problems.push(problem) }
  }

  if not problems.is_empty() { fail Invalid { problems } }
  parsed
}

// The lists are right for the fragments before `next`, and for the first `done` releases of that
// one.
spec fn is_listed_up_to(
  lists: [List<FragmentId>],
  tree: Releases,
  parsed: [Fragment],
  next: Int,
  done: Int,
) -> Bool {
  lists.size == tree.all.size and every release, listed in lists {
    every id, fragment in parsed {
      listed.has(id) == any at, name in fragment.releases {
        name == tree.all[release].name and (id < next or (id == next and at < done))
      }
    }
  }
}

fn list_by_release(
  tree: Releases,
  parsed: [Fragment],
  edit problems: List<Problem>,
) -> List<List<FragmentId>> {
  claim result.size == tree.all.size and every release, listed in result {
    every id, fragment in parsed {
      listed.has(id) == fragment.releases.has(tree.all[release].name)
    }
  }

  var listed = List.filled(tree.all.size, List<FragmentId>())
  for id, fragment in parsed {
    for done, name in fragment.releases {
      invariant is_listed_up_to(listed, tree, parsed, id, done)

      if tree.find(name) is some(release) {
        if listed[release].last() == id { problems.push(fragment.problem("it lists {name} twice")) }
        listed[release].push(id)
      } else {
        problems.push(fragment.problem("{name} isn't in {releases.file}"))
      }
    }
  }

  listed
}

// The targets are right for the fragments before `end`.
spec fn are_targets(targets: Map<FragmentId, FragmentId>, parsed: [Fragment], end: Int) -> Bool {
  every id, fragment in parsed {
    id >= end
      or if fragment.change is :undoes(name) {
        targets.get(id) is some(target) and parsed.get(target)?.name == name
      } else {
        not targets.has(id)
      }
  }
}

fn find_undo_targets(
  parsed: [Fragment],
  edit problems: List<Problem>,
) -> Map<FragmentId, FragmentId> {
  claim if problems.is_empty() { are_targets(result, parsed, parsed.size) }

  var ids = Map<Text, FragmentId>(), targets = Map<FragmentId, FragmentId>()
  for id, fragment in parsed {
    invariant every name, known in ids { parsed.get(known)?.name == name }

    ids[fragment.name] = id
  }

  for id, fragment in parsed {
    invariant every undo, _ in targets { undo < id }
    invariant if problems.is_empty() { are_targets(targets, parsed, id) }

    :undoes(name) = fragment.change else continue
    if ids.get(name) is some(target) {
      targets[id] = target
    } else {
      problems.push(fragment.problem("there's no fragment called {name}"))
    }
  }

  targets
}

// A fix with no "in:" has no feature to fill a placeholder from, and nor do the undos that lead
// back to it. Working outward from the fixes never meets a circle of undos.
fn stray_placeholders(
  parsed: [Fragment],
  undo_targets: Map<FragmentId, FragmentId>,
) -> List<Problem> {
  undos = undo_targets.keys().group_by(undo => undo_targets[undo])
  var problems = List<Problem>()
  for id, fix in parsed {
    if fix.change is not :fixes(_) or fix.scope is not none { continue }

    var pending: List<FragmentId> = [id]
    while pending.pop() is some(next) {
      if undos.get(next) is some(later) { pending.extend(later) }
      fragment = parsed[next]
      if fragment.steps.any(step => placeholders.has_any(step))
          or placeholders.has_any(fragment.description) {
        problems.push(fragment.problem("it has a placeholder, so {fix.name} needs an \"in:\" line"))
      }
    }
  }

  problems
}
