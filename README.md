# Caption Timing Editor

A full-screen terminal editor for the captions in a SubRip (.srt) file.
