# Offline grant collections

An HTTP service that tracks monthly grants across pay points that lose their connection.
SPEC.md says what it's for, and NOTES.md has its rules.
