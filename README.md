# Grocery substitutions and shortfalls

An HTTP service on Postgres that matches ordered, picked and delivered groceries. SPEC.md is the brief, and NOTES.md has the rules.
