adds: themes
releases: 1.1

Lets you choose the colors.
