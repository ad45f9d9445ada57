# Over Its Own Tail

A track-laying puzzle for the terminal. SPEC.md has the brief.
