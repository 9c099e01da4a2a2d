# ring
A Stet package for a ring of peers that each own an arc of keys, and that join and leave at the same time. SPEC.md describes it, and NOTES.md has its rules.
