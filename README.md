# Missed connection recovery
A library for a transfer desk's Go program, which finds onward journeys for the passengers of a late flight. SPEC.md describes it.
