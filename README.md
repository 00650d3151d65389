# Chips Before the Green

A terminal game about selling plantain chips through bus windows. SPEC.md describes it.
