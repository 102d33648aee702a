# Reviews

## 2027-01-07, at a1447ea

### What I tried

- Some 18,000 random branching histories, with the guide between every pair of releases. I compared
  the bullets and quiet counts with a model of my own, and followed the steps, written with
  placeholders, spelled out and mixed. No bullet or count was wrong, and nothing crashed. Upgrades
  whose steps use only placeholders always led to the target's names.
- `quiet:` and its mistakes, CR LF, byte-order marks, the same fragment twice, and a fragment and a
  changelog quoted inside a description.
- `cut` killed at eight moments and run again, and four cuts at once. Each ended with the right
  files. Also links, a pipe, a folder and odd names among the files.
- 3,001 releases with 60,001 fragments, 1,000 trades of names in one guide, and a fragment of
  800,000 lines. The slowest command took 20 s.

### Bugs

Below, a fragment's lines are joined by ` / `, and 1.0, 1.1, 1.2 and 1.3 follow each other.

**1. An upgrade's steps merge two features, if one was removed for a while.**

    x.md     adds: x / releases: 1.0
    y.md     adds: y / releases: 1.0
    drop.md  removes: y / releases: 1.1
    r1.md    renames: x -> y / releases: 1.1 / step: Change x to y.
    r2.md    renames: y -> z / releases: 1.2 / step: Change y to z.
    back.md  undoes: drop / releases: 1.2
    r3.md    renames: y -> x / releases: 1.3 / step: Change y to x.

`check` finds no mistake, and `guide DIR 1.0 1.3` says:

    1. Change x to y.
    2. Change y to z.
    3. Change y to x.

The reader still has `y` at step 1, so both features end up as `z`, and step 3 finds nothing. The
steps should take `x` to `z` and `y` to `x`, as the entries say, by rules 10 and 11 in NOTES.md.
None of README.md's limits covers this: no rename is undone, and no feature has `y` in both
versions. It's the same if drop.md says `undoes: y`. With placeholders, the steps are right.

**2. `build` overwrites releases.txt through a link.** In a copy of the example:

    ln -s releases.txt DIR/CHANGELOG.md
    tmp/main build DIR --out DIR

It exits with 0, and releases.txt now holds the changelog, so the history is lost and `check` fails.
It should refuse and write nothing, as it does if that link leads to a fragment (exit code 2). Such
a link is unlikely, but a clone can bring one. One to `.git/config` has that file overwritten too.

### For the owner to decide

I saw each of these. All but the last two follow what README.md or NOTES.md says, but could hurt.
They're in the order in which I'd look at them.

1. **A quiet fix can lose part of its step.** With `step: Run this once:`, a blank line and an
   indented `app reindex`, the command is read as the description, which a quiet fix never prints.
   The notes say "1. Run this once:" and no more. The same goes for a step's second paragraph, with
   any fenced block below it. Should `check` refuse an indented line there?
2. **A spelled-out step can hit the wrong feature across branches.** 1.0.1 renames `x` to `y` and
   adds a new `x`, and 1.1 renames `x` to `z`. The guide says "Change x to z", which moves the new
   feature, while its entry says "`y` is now `z`". If 1.1 goes through `y`, "Change x to y" merges
   the two, with no "Stop using" first. README.md's limit says only that steps may be asked again.
3. **A fix's undo can come after the fix that replaces it.** In 1.1, a fix `in: y` is undone ("Drop
   every index of {new-name}"), and a fix with no `in:` replaces it ("Rebuild the indexes"). Then
   `x` becomes `z`, and `y` becomes `x`. From 1.0, the undo waits for its name, so the reader
   rebuilds the indexes and then drops them. Should one bug's steps keep their order?
4. **A fix's step can use a name too early.** If "Set {new-name}.limit" arose before `x` became `y`,
   the reader gets "Set y.limit" and then "Change x to y".
5. **A fix that lands while its feature is removed is in no release's notes, and nor are its steps.**
   Someone who upgrades a release at a time never takes them, even once the feature is back. A `cut`
   that takes just such a fix prints "No changes.", with no warning.
6. **README.md's five limits give wrong steps with no warning,** from `check` or in the guide.
7. **`cut` doesn't warn of a hotfix if the main line undid its own fix for that bug.** The new
   release lacks the fix, and only a guide from the hotfix's branch says so.
8. **Two bugs on one line are one bug.** With `fixes: #12, #13` in 1.1 and `fixes: #12` in 1.0.1, the
   guide warns that #12 is lost, and also announces "#12, #13".
9. **Text that a viewer shows wrongly.** A BUG such as `<script> tags are escaped` is printed as
   HTML, which may hide the warnings after it. A description that's a list indented by two spaces
   loses only its first line's indentation, so the other items nest under the first.
10. **A link stops a cut partway.** If releases.txt is a link within DIR, `check` and `draft` pass,
    but `cut` rewrites the fragments and then exits with 3. The other commands refuse the project
    until the link is replaced and the cut is run again. NOTES.md names this only for a fragment.
    Should `cut` refuse before it writes?
11. **Memory.** `check` takes 1.6 GB on the project in test/large.sh, and 13 GB on one that's three
    times as long.
