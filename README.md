# Sales territory console

A TCP console on which managers redraw sales territories. SPEC.md describes it.
