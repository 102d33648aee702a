# Notes

## Open questions
None.

## Rules that must always hold
1. A guide never announces a fix that my version already had.
2. If I'd lose a fix by moving to another version, the guide names and describes it, even if it's
   quiet, or neither version has the feature that it mended.
3. Something that was added and removed between my version and the target isn't mentioned. Nor is a
   rename that was made and undone, even if it made room for another feature.
4. Successive renames appear as one, from the name that I know to the name that I'll get.
5. No real change is left out: my features, changed as the guide says, are the target's features.
6. The steps that I must take come first, in the order in which they arose, except that:
   - the "Stop using" steps come before the rest;
   - I never undo my old fix after the steps of its replacement, or mend a feature before I've added
     it, however often a change lands and whichever steps wait for a name;
   - a feature's addition comes before its renames, and its removal after them;
   - a chain's steps follow its names from old to new, whatever order an undo left its renames in;
   - a step waits, with its feature's later ones, until the names that it uses are free;
   - in a trade of names, one feature first moves to a spare name.
7. Within README.md's limits, an upgrade's steps, taken in order, leave me with the target's names,
   with or without placeholders. A name that passes from one feature to another is never used for
   the second before the steps for the first are done with it. This wins over rules 4 and 6, though
   the entry is still one rename. Rule 3 wins over it, which is one of those limits.
8. A matching backport gets the same undo steps as its original.
9. Quiet fixes are counted, and not announced one by one. Their steps are still given.
10. Fragments that contradict each other are refused, and never turned into a wrong guide.
11. Code that I write in a step or a description keeps its lines and their relative indentation, in
    every document, and no part of a step's fenced block is ever printed as a description.
12. What I read in a draft is exactly what I get once I cut it. A draft never writes.
13. A cut never changes an earlier release's notes, or a guide between earlier releases.
14. If a cut is interrupted or a write fails, none of my text is lost, and no command ever shows
    half a release. Unless the cut had finished, running the same command again finishes it, with
    the same files as an unbroken cut.
15. `build` never overwrites releases.txt, a fragment, or the file behind a link.

## Other rules

### Reading the files
- A mistake in any release stops every command, even one that's about other releases. A fragment's
  text is checked even while it's unreleased.
- Names of releases, features and bugs are compared exactly, case included. File names are ordered
  as text, so `10.md` comes before `9.md`.
- A release's name is a letter or a digit, and then those or `. - _ +`.
- A release follows just one other. A change that's merged forward lists a release on each branch.
- Hidden files in fragments/ are skipped. Anything else there has to be a fragment.
- No command follows a link from releases.txt or fragments/ to a place outside DIR.
- A fragment can't hold control characters, or a field below the blank line that ends its fields.
  In a description's fenced block, such a line is code.
- A step's later lines keep their trailing whitespace. Its first line is trimmed, like any field.
- A fence may open right after `step:`. A closing fence may have any spaces and tabs after it. In a
  step it needs at least one before it, and in a description it can't have a tab before it.

### What a release has
- Two fragments that add one name make two features, so a guide lists one as removed and the other
  as added. To keep it one feature, list both branches in one fragment, or undo its removal.
- A version has one fix for a bug at a time. A follow-up fix needs its own BUG, so that losing it
  is noticed.
- Listing a release that inherits a change does nothing. If the change was undone before that
  release, it lands again, and if a removal or a rename reversed it, that's a mistake.
- It's a mistake to undo a change that's already undone, or to bring back one that's already back.
- A rename or a removal that's made again has to find the same feature under its name.
- A rename can only be undone while the feature has the name that it gave. The undo counts as a
  rename in the other direction.
- A feature that's brought back has the name that it last had.

### Entries
- A release's notes are the net change from the release that it follows. The changelog has the
  releases in the reverse of their order in releases.txt.
- A chain of several renames has no description.
- A document counts just the quiet fixes that it would otherwise announce, in plain digits, as in
  `- 1200 minor fixes`.
- Of a bug's fragments, the one that's in effect in the target decides whether its fix is quiet. A
  quiet fix that's brought back is quiet again, and the description of that undo isn't printed.

### Which steps I get
- The steps of an undo that brings a change back go to everyone who gains the change, even if they
  never saw it undone, and to nobody who has it in both versions. Undoing a feature's removal
  doesn't repeat the steps of its addition.
- If the target fixes a bug by another fragment than the start did, its steps are given unless
  they print the same, whitespace included. Even then they're given if the start's fix, or its
  original, was undone by a fragment with steps.
- In finding a backport's original, two fixes with no steps match, and a fix that's brought back
  lands again.
- If the undo of one fix and the bug's next fix have the same steps, they're given once. That's in
  the fix's place if its feature has steps that set it up, and the undone fix wasn't in it.

### The steps of renames
- A rename's steps are left out if the feature is new to the reader, is removed, or returns to the
  earlier name. But an unfolded chain keeps its round trips where they stop any step from using
  a name for another feature while it still has it.
- Where a step that isn't a rename's spells out a name in between, even its feature's round trips
  have their steps. The placeholders in its other steps give the name that the renames above them
  have led to, so never one from a rename that came and went.
- A rename's step is given once if it has both placeholders, or if it and its fragment spell out
  both of the reader's names. In an unfolded chain, that's once for each rename. Other steps are
  given again, unless all match those of the rename before.

### When a fix's steps come
- A fix waits for the steps that first give me its feature, even by undoing a removal in a later
  release. It doesn't wait for those of a later return, unless they're in its own release.
- If a fix first landed before mine was last undone, it waits for that undo. But if a rename in
  between would outdate a name that the fix prints, the undo comes forward instead.
- A fix that waits for an undo in another feature lets its own feature's later steps go first, if
  the undo waits for them and the fix prints no name that they'd outdate. If it does print one, the
  undo comes first of all, and its placeholders stand for the name in my version.

### Names that pass between features
- A step uses a name if a placeholder gives it, or if its fragment adds, removes or renames from or
  to that name. A name that its feature only has between the two versions also has to come from a
  placeholder, or be spelled out, with no letter or digit touching it. Other words aren't searched
  for names.
- A trade's spare name is the one that its rename gave, with `_tmp` added until it's unused. If no
  chain in the trade folds and has both placeholders in a rename's steps, each name is used in the
  order that the steps arose.
- A feature has its name through the fragment that last renamed it, and the one that last added or
  restored it. A step frees that name if it uses it, in a rename away from it or in a removal,
  before another feature gets it.
- A rename's step gives a name only if it prints it. One such as "Update your scripts" gets no
  "Stop using" before it, and only the entries show the clash.
- A name that's borrowed from a removed feature of mine is stopped whether a rename or an addition
  gives it, and also if it's by a placeholder in an unfolded chain. The feature has to
  have been removed between my two versions. Features that both pass through another name keep the
  order in which they did so, even if the other order would have freed mine.

### `build`
- It writes nothing if any of its files would be in fragments/, even through a link, or is the one
  that releases.txt is a link to. The exit code is 2.
- OUT, or a release's folder in it, may be a link. A hard link is replaced like any other file, so
  its other names keep their text.
- It replaces each file whole, and removes none. If it's interrupted, run it again.

### `draft` and `cut`
- A NAME is tried as a file's whole name, and then with `.md` added.
- A mistake on the command line is reported before one in the fragments. But a mistake in
  releases.txt comes first, and one in a fragment's text comes before "nothing to take".
- `--from` can't name the release that's being drafted, since that isn't in releases.txt yet.
- Only the files as cut have to pass `check`, so a cut may mend a mistake. A released fix whose
  `in:` meant no one feature before the cut may come to mean one.
- A cut puts VERSION before any whitespace that ends the `releases:` line. It uses a comma or a
  space that's already there, so `releases: 1.0,` becomes `releases: 1.0, 2.1`.
- A fix is left behind even if it's quiet, or the new release lacks the feature that it's `in:`. A
  refused draft or cut gives no warnings.
- Cuts of one folder take turns. If a file is edited after a cut has read it, the cut doesn't
  overwrite it, and stops with exit code 3.
