# Transpose Without a Copy

Reorders the axes of a huge array inside its own file. SPEC.md says what it has to do.
