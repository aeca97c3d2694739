# Project slippage chart

A read-only schedule chart for the terminal. SPEC.md says what it is for.
