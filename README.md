# Genome interval query server

A TCP server that joins genome annotations by overlap or proximity, and translates them between reference versions. SPEC.md has the brief.
