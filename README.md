# Hotel Expense Code Cleanup

An HTTP service on Postgres that merges and splits a hotel group's shared expense categories. SPEC.md is the brief, and NOTES.md has the rules.
