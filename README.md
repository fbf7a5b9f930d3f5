# cutsnap

A library for Go programs that moves subtitles as little as possible to meet shot changes, reading
speeds and minimum gaps.
