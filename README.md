# links

A library for C that splits URLs into parts, resolves links against a base, and writes a normal
form or a short relative link, following RFC 3986.
