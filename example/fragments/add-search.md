adds: search
releases: 2.0
step: Run `reindex` once.

Finds entries by their words.
