# Doughnut into Mug

A sculpting game for plain line-by-line TCP clients. SPEC.md describes it.
