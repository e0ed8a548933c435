# Where Project Delays Meet

A command that computes exact completion odds for a network of uncertain tasks. See SPEC.md.
