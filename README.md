# Crash dump triage

A TCP server that counts crashes, and asks only for the parts of their dumps that it lacks.
