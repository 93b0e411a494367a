// Parses, resolves and normalizes URLs as RFC 3986 defines them, for a caller in C.
