# Crew Outing Approval Board

An HTTP service on Postgres, where a rowing club's coaches seat crews and its captain approves their
launches. SPEC.md is the brief, and NOTES.md has the rules.
