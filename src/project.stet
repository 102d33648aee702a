// The maintainers' files, read and checked against each other's names.
import ./fragments { Fragment }
import ./problems { Invalid, Problem }
import ./releases { Releases }

pub type FragmentId = Size  // A position in `Project.fragments`.

pub data SourceFile { name: Text, text: Text }

pub type Project {
  pub readonly releases: Releases,
  pub readonly fragments: List<Fragment>,

  // For each release, the fragments that list it.
  pub readonly listed: List<List<FragmentId>>,

  // For each fragment that undoes another, that other one.
  pub readonly undo_targets: Map<FragmentId, FragmentId>,
}

// The order of `files` settles the order of the changes within a release.
pub fn parse(releases_text: Str, files: [SourceFile]) -> Project {
  tree = releases.parse(releases_text)
  parsed = parse_fragments(files)

  var problems = List<Problem>()
  listed = list_by_release(tree, parsed, edit problems)
  undo_targets = find_undo_targets(parsed, edit problems)
  if not problems.is_empty() { fail Invalid { problems } }

  Project { releases: tree, fragments: parsed, listed, undo_targets }
}

fn parse_fragments(files: [SourceFile]) -> List<Fragment> {
  var parsed = List<Fragment>(), problems = List<Problem>()
  for file in files {
    parsed.push(fragments.parse(file.name, file.text)) catch problem { problems.push(problem) }
  }

  if not problems.is_empty() { fail Invalid { problems } }
  parsed
}

fn list_by_release(
  tree: Releases,
  parsed: [Fragment],
  edit problems: List<Problem>,
) -> List<List<FragmentId>> {
  var listed = List.filled(tree.all.size, List<FragmentId>())
  for id, fragment in parsed {
    for name in fragment.releases {
      if tree.find(name) is some(release) {
        if listed[release].last() == id { problems.push(fragment.problem("it lists {name} twice")) }
        listed[release].push(id)
      } else {
        problems.push(fragment.problem("{name} isn't in {releases.file}"))
      }
    }
  }

  listed
}

fn find_undo_targets(
  parsed: [Fragment],
  edit problems: List<Problem>,
) -> Map<FragmentId, FragmentId> {
  var ids = Map<Text, FragmentId>(), targets = Map<FragmentId, FragmentId>()
  for id, fragment in parsed { ids[fragment.name] = id }
  for id, fragment in parsed {
    :undoes(name) = fragment.change else continue
    if ids.get(name) is some(target) {
      targets[id] = target
    } else {
      problems.push(fragment.problem("there's no fragment called {name}"))
    }
  }

  targets
}
