# strata

Draws thousands of stacked daily costs. SPEC.md says what it is for.
