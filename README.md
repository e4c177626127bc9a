# layout-moves

Checks that a Linux program still gets address randomization. SPEC.md has the brief.
