# odds
Bounds the chance of duplicate random identifiers when systems merge. SPEC.md has the brief.
