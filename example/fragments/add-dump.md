adds: dump
releases: 1.0

Writes your data to a file.
