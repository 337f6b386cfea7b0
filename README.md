# lockstep

Synchronous reactive programs for Stet. SPEC.md says what it's for.
