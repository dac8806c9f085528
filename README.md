# Drafts synced by section

A TCP server that keeps a standards group's drafts. SPEC.md says what it's for.
