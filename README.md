# Glass bottle forming machine
A simulated bottle machine, which engineers adjust over TCP. SPEC.md describes it.
