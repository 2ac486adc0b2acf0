# metamorphic

Checks how a function's output responds when its input is transformed. SPEC.md has the brief.
