# reorder
Merges two independently rearranged copies of a list of unique items. SPEC.md describes it, and NOTES.md lists its rules.
