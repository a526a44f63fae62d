# feedsplit

Simulates workers that share the import of one hotel feed. See SPEC.md.
