adds: ftp-sync
releases: 1.0

Copies your data to an FTP server.
