# focus
Tracks which item in a changing tree has the focus. SPEC.md says what it has to do.
