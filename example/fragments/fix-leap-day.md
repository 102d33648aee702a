fixes: #31
releases: 2.1, 1.0.1

Entries dated February 29 can be opened.
