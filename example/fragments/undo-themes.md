undoes: add-themes
releases: 2.0
step: Delete `theme` from your settings.

They made some text unreadable.
