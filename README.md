# tagged

An emulator for an invented processor that checks type tags in hardware. SPEC.md describes it.
