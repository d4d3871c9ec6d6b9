# Which Bend Comes First
A daily sheet metal puzzle, as an HTTP service. SPEC.md is the brief.
