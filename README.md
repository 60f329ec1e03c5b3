# Literature search shard
One shard of a biomedical literature index. SPEC.md says what it's for.
