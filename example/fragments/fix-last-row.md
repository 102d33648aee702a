fixes: #12
in: save
releases: 1.1, 1.0.1

`{new-name}` no longer drops the last row.
