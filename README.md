# Peering and Transit Game

An HTTP service in which players run invented networks at an internet exchange. SPEC.md has the brief.
