renames: dump -> save
releases: 1.1
step: In your scripts, change `{old-name}` to `{new-name}`.
