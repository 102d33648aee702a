# relnotes

Builds release notes and upgrade guides from a small note for each change.
