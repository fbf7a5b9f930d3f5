// Moves subtitles as little as possible to meet shot changes, reading speeds and minimum gaps.
