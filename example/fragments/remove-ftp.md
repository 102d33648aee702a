removes: ftp-sync
releases: 2.0

It sent passwords in the clear.
