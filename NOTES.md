# Notes

## Open questions
- Is a fix "lost" if the target doesn't have the feature that it mended either? The spec says
  "always", so it's called out.
- Can a release follow two others, as after a merge? The spec doesn't say so. Here it follows one,
  and a change that's merged forward lists a release on each branch.

## Rules that must always hold
1. A guide never announces a fix that my version already had.
2. If I'd lose a fix by moving to another version, the guide tells me.
3. Something that was added and removed between my version and the target isn't mentioned.
4. Successive renames appear as one, from the name that I know to the name that I'll get.
5. No real change is left out: my features, changed as the guide says, are the target's features.
6. The steps that I must take come first, in the order in which they arose.
7. Fragments that contradict each other are refused, and never turned into a wrong guide.
