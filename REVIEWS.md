# Reviews

The owner has settled both reviews below. What wasn't fixed stays as it is, and README.md's limits
have the findings that can mislead or stop a user.

## 2027-01-07, at a1447ea

### What I tried

- Some 18,000 random branching histories, with the guide between every pair of releases. I compared
  the bullets and quiet counts with a model of my own, and followed the steps, written with
  placeholders, spelled out and mixed. No bullet or count was wrong, and nothing crashed. Upgrades
  whose steps use only placeholders always led to the target's names.
- `quiet:` and its mistakes, CR LF, byte-order marks, the same fragment twice, and a fragment and a
  changelog quoted inside a description.
- `cut` killed at eight moments and run again, and four cuts at once. Each ended with the right
  files. Also links, a pipe, a folder and odd names among the files.
- 3,001 releases with 60,001 fragments, 1,000 trades of names in one guide, and a fragment of
  800,000 lines. The slowest command took 20 s.

### Bugs

Below, a fragment's lines are joined by ` / `, and 1.0, 1.1, 1.2 and 1.3 follow each other.

**1. An upgrade's steps merge two features, if one was removed for a while.**

    x.md     adds: x / releases: 1.0
    y.md     adds: y / releases: 1.0
    drop.md  removes: y / releases: 1.1
    r1.md    renames: x -> y / releases: 1.1 / step: Change x to y.
    r2.md    renames: y -> z / releases: 1.2 / step: Change y to z.
    back.md  undoes: drop / releases: 1.2
    r3.md    renames: y -> x / releases: 1.3 / step: Change y to x.

`check` finds no mistake, and `guide DIR 1.0 1.3` says:

    1. Change x to y.
    2. Change y to z.
    3. Change y to x.

The reader still has `y` at step 1, so both features end up as `z`, and step 3 finds nothing. The
steps should take `x` to `z` and `y` to `x`, as the entries say, by rules 10 and 11 in NOTES.md.
None of README.md's limits covers this: no rename is undone, and no feature has `y` in both
versions. It's the same if drop.md says `undoes: y`. With placeholders, the steps are right.

**2. `build` overwrites releases.txt through a link.** In a copy of the example:

    ln -s releases.txt DIR/CHANGELOG.md
    tmp/main build DIR --out DIR

It exits with 0, and releases.txt now holds the changelog, so the history is lost and `check` fails.
It should refuse and write nothing, as it does if that link leads to a fragment (exit code 2). Such
a link is unlikely, but a clone can bring one. One to `.git/config` has that file overwritten too.

### For the owner to decide

I saw each of these. All but the last two follow what README.md or NOTES.md says, but could hurt.
They're in the order in which I'd look at them.

1. **A quiet fix can lose part of its step.** With `step: Run this once:`, a blank line and an
   indented `app reindex`, the command is read as the description, which a quiet fix never prints.
   The notes say "1. Run this once:" and no more. The same goes for a step's second paragraph, with
   any fenced block below it. Should `check` refuse an indented line there?
2. **A spelled-out step can hit the wrong feature across branches.** 1.0.1 renames `x` to `y` and
   adds a new `x`, and 1.1 renames `x` to `z`. The guide says "Change x to z", which moves the new
   feature, while its entry says "`y` is now `z`". If 1.1 goes through `y`, "Change x to y" merges
   the two, with no "Stop using" first. README.md's limit says only that steps may be asked again.
3. **A fix's undo can come after the fix that replaces it.** In 1.1, a fix `in: y` is undone ("Drop
   every index of {new-name}"), and a fix with no `in:` replaces it ("Rebuild the indexes"). Then
   `x` becomes `z`, and `y` becomes `x`. From 1.0, the undo waits for its name, so the reader
   rebuilds the indexes and then drops them. Should one bug's steps keep their order?
4. **A fix's step can use a name too early.** If "Set {new-name}.limit" arose before `x` became `y`,
   the reader gets "Set y.limit" and then "Change x to y".
5. **A fix that lands while its feature is removed is in no release's notes, and nor are its steps.**
   Someone who upgrades a release at a time never takes them, even once the feature is back. A `cut`
   that takes just such a fix prints "No changes.", with no warning.
6. **README.md's five limits give wrong steps with no warning,** from `check` or in the guide.
7. **`cut` doesn't warn of a hotfix if the main line undid its own fix for that bug.** The new
   release lacks the fix, and only a guide from the hotfix's branch says so.
8. **Two bugs on one line are one bug.** With `fixes: #12, #13` in 1.1 and `fixes: #12` in 1.0.1, the
   guide warns that #12 is lost, and also announces "#12, #13".
9. **Text that a viewer shows wrongly.** A BUG such as `<script> tags are escaped` is printed as
   HTML, which may hide the warnings after it. A description that's a list indented by two spaces
   loses only its first line's indentation, so the other items nest under the first.
10. **A link stops a cut partway.** If releases.txt is a link within DIR, `check` and `draft` pass,
    but `cut` rewrites the fragments and then exits with 3. The other commands refuse the project
    until the link is replaced and the cut is run again. NOTES.md names this only for a fragment.
    Should `cut` refuse before it writes?
11. **Memory.** `check` takes 1.6 GB on the project in test/large.sh, and 13 GB on one that's three
    times as long.

## 2027-01-07, a second look, at c5c32d1

The code is the same as above, so that review's bugs and questions are still open.

### What I tried

- 22,000 random histories, half of them full of undos, and some 255,000 guides. I followed the steps
  of additions, removals, fixes and undos as well as renames, with placeholders, in upgrades and
  across branches. That showed only bug 1 and question 3 below.
- 2,200 drafts and cuts with odd spaces, commas and line endings around `releases:`. Each draft
  matched its cut, and the notes afterward.
- 346 cuts stopped at a chosen system call by a kill, Ctrl-C, a full disk or a disk error. None
  showed half a release, and running each again gave the right files, with no stray ones.
- Options in any order, odd paths for DIR and `--out`, file modes, very long names, text that isn't
  UTF-8 or isn't English, and circles of undos.
- Chains of 2,000 renames and of 2,000 undos, 500 guides in one build, and `--only` 5,000 times. The
  slowest took 6 s.

There was no Markdown viewer to hand, so I read the documents only as text.

### Bugs

As above, a fragment's lines are joined by ` / `, and 1.0 to 1.4 follow each other. The first bug can
do harm. The other three are small.

**1. Steps come in the wrong order if a change was rolled back and then tried again.** 1.1 replaces a
fix, 1.2 goes back to the old one, and 1.3 replaces it again:

    old.md   fixes: #7 / releases: 1.0, 1.2 / step: Create the index on names.
    drop.md  undoes: old / releases: 1.1, 1.3 / step: Drop the index.
    new.md   fixes: #7 / releases: 1.1, 1.3 / step: Create the index on ids.
    back.md  undoes: new / releases: 1.2 / step: Drop the index.

`check` finds no mistake, and `guide DIR 1.0 1.3` says:

    1. Create the index on ids.
    2. Drop the index.

The reader ends with no index. It should say to drop and then create, by rule 6 in NOTES.md. They
arose in that order both times, as the notes of 1.1 and 1.3 show, and none of the rule's exceptions
or README.md's limits applies. Unlike the first review's question 3, no name is involved. It's the
same if the changes come back by undoing their undos.

A fix can come before its feature in the same way:

    add.md   adds: search / releases: 1.0, 1.2, 1.4 / step: Create the index.
    pull.md  undoes: add / releases: 1.1, 1.3
    fix.md   fixes: #8 / in: search / releases: 1.2 / step: Rebuild the index.

`guide DIR 1.1 1.4` says to rebuild the index and then create it. It should say to create it first,
as `guide DIR 1.1 1.2` does.

**2. A name is found inside a word if the letters beside it aren't ASCII.**

    a.md   adds: r / releases: 1.0
    r1.md  renames: r -> sum / releases: 1.1 / step: Change {old-name} to {new-name} in résumé.txt.
    r2.md  renames: sum -> total / releases: 1.2 / step: Change {old-name} to {new-name} in résumé.txt.

`guide DIR 1.0 1.2` has two steps, "Change r to sum" and "Change sum to total". It should have one,
"Change r to total", as it does with `resume.txt`. By NOTES.md a name is spelled out only "with no
letter or digit touching it", so the chain should fold (rule 4). In Russian no letter counts: `лог`
and `порт` are found in "в каталоге импорта". Whoever fixes this should think of Chinese and
Japanese, where letters do touch a name that's spelled out.

**3. Listing a release that inherits a fix can stop every command.**

    a.md  adds: x / releases: 1.0
    r.md  renames: x -> y / releases: 1.1
    b.md  adds: x / releases: 1.1
    f.md  fixes: #3 / in: x / releases: 1.0, 1.2

`check` exits with 1: `"in:" names different features in its releases`. It should pass, as it does
with `releases: 1.0`, since NOTES.md says that listing a release that inherits a change does nothing.

**4. `undoes:` doesn't find a fragment whose own name ends in `.md`.**

    fix-README.md.md  fixes: #1 / releases: 1.0
    u.md              undoes: fix-README.md / releases: 1.1

`check` exits with 1: `there's no fragment called fix-README`. It should undo that fix. By NOTES.md
a NAME is tried whole and then with `.md` added, and `cut --only fix-README.md` does find it.

### For the owner to decide

I saw each of these. They follow what README.md or NOTES.md says, but could hurt.

1. **Only a rename's steps can spell out a name safely.** 1.1 adds `x` ("Create x.conf"), and 1.2
   renames it to `y` ("Move x.conf to y.conf"). From 1.0 the guide says only "Create x.conf", for a
   feature that it calls `y`. Likewise, if `x` becomes `y` and is then removed, someone who has `x`
   is told only "Delete y.conf". And a fix's "Edit y.conf" can follow a folded "Move x.conf to
   z.conf". These are ordinary histories, and README.md's limits name none of them. Should such a
   step keep the renames' steps, or `check` warn of it?
2. **Merging a branch forward forgets the order of its releases.** 1.0.1 adds `parser`
   (add-parser.md), 1.0.2 renames it to `old-parser`, and 1.0.3 adds a new `parser`
   (add-new-parser.md). A 1.1 that takes all three by `--also` applies them by file name, and so
   renames the new one. The guide from 1.0.3 then says that the two trade names, and to stop using
   `old-parser`, where there should be no changes. A fix, its undo and a second fix named
   fix-12-again.md are refused instead. Should released fragments keep their order?
3. **An addition's step can overwrite the reader's feature across branches.** 1.0.1 renames `x` to
   `y`, and 1.1 adds a new `y` ("Create an empty {new-name}.conf"). The guide's only step is "Create
   an empty y.conf", which is the reader's own file. There's no "Stop using", as there would be for
   a rename. Nor does a downgrade say that its steps are incomplete.
4. **Only fixes are warned of when they're left behind.** Once a waiting `removes: ftp` is backported
   with `--only`, it's no longer waiting. The next main release omits it and its steps, silently.
5. **A waiting fix can go to the wrong feature.** If one release fixes `in: x`, renames `x` to `y` and
   adds a new `x`, the fix is always taken to be in the new one, even if it was written for the old.
   Its step says "Rebuild x", and once the new `x` is removed, guides drop the fix and its step.
6. **Two descriptions can share a link's label.** If each has `[docs][1]` and its own `[1]: URL`, both
   are printed as written. By Markdown's rules, both links then lead to the first address.
