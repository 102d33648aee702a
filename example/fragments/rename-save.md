renames: save -> export
releases: 2.0
step: In your scripts, change `{old-name}` to `{new-name}`.
