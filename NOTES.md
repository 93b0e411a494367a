# Notes

## Rules that must always hold
1. Normalizing twice gives the same text as normalizing once.
2. An escape is decoded only when that can't change the meaning, so an escaped slash stays escaped.
3. A relative link that the library writes always resolves to the normalized target.
4. A link leads where RFC 3986 says, and one that names no scheme or host stays on the page's site.
5. Spellings that RFC 3986 calls equivalent under every scheme (6.2.2) get the same normal form, and
   so do those that differ in a default port or an empty path.
6. No link, however broken or long, crashes or hangs the checker.
7. A refused link is reported with a problem that it really has.
8. Every http, https, ws, wss or ftp address that the library gives back has a host that isn't empty.
   Under those schemes, a final dot on a host name never makes another page or another key, and a
   host that ends in a number is an IPv4 address in the parts, or is refused.
9. A stray `%` in a fragment never gets a link refused, and never changes the page that it leads to.
10. A key is a normal form, and is its own key under the same rules.
11. Two URLs share a key just when they differ only in their fragments and in ways that the rules
    allow. With no rules, the key is the page. Unless `drop *` applies, a key keeps every parameter
    that holds an unescaped `;`.

## Other rules
These are the ones that neither SPEC.md nor README.md gives.

### Reading a link
- Spaces, tabs, LFs, form feeds and CRs around a link are ignored, but a no-break space or a byte order
  mark is part of it. Any other control character around it is refused, and so is any inside it.
- Outside the host, a byte that RFC 3986 doesn't allow there is escaped: a space, ``" < > [ ] ^ ` { | }``,
  a second `#`, or anything beyond ASCII. But a backslash before the query is refused, and so is a
  second `@` in the authority, which is reported as a bad character. In a host, only bytes beyond
  ASCII are escaped, and other characters that aren't allowed there are refused.
- A link that isn't strictly RFC 3986 is repaired if it has only one reading, such as `my file.html`.
  It's refused if programs read it in different ways, such as `a\b`.
- In a fragment, a `%` that isn't followed by two hex digits is written `%25`. Each is judged by the
  two bytes after it as they were given, so `#%4%31` becomes `#%2541`. Anywhere else, it's refused.
- What comes before a colon is a scheme only if it's spelled like one, so `10:30.html` is a path. A
  link with a scheme is always absolute, even if that's the page's scheme.
- An IPv6 address with a zone, such as `%25eth0`, is refused. Anything but a port after a host in
  brackets, as in `[::1]8080` or `[::1].`, is reported as a bad character.
- A port above 65535 is refused, though the RFC's grammar has no limit, since nothing could fetch it.

### Normal forms
- Of a scheme's own equivalences, only default ports, the empty path and a host's final dots are
  applied. So `file:/a`, `file:///a` and `file://localhost/a` are three pages, and
  `mailto:Joe@Example.COM` keeps its capitals.
- `%2E` is a dot, at the end of a host and in a dot segment such as `%2E%2E`. `%252E` and `。` aren't.
- A base loses its dot segments before it's used.
- An IPv6 address is written as RFC 5952 says.
- A path that begins with `//` and has no host is written with `/.` before it.
- The query's order, an empty query, an empty fragment and doubled slashes are all kept.

### Written links
- A written link keeps the slash in `./` and `../`. One to another host is the normal form from `//`
  on, so it also keeps the last slash of `//h/`.
- A written link that needs a path is the whole normal form if the page and the target have no host,
  and either path doesn't begin with a slash. So from `s:a/b`, it's `s:a/c` and not `c`. If both begin
  with one, the path is chosen as it is on a host.

### Rules for keys
- A form feed makes its line bad, and so does a byte order mark before a line's first word, except at
  the very start of the text. A comment may hold any bytes but a CR with no LF after it.
- A `*` in a name is an ordinary character, unless it ends one after `drop`. So `index a*` matches
  only the segment `a*`, and `drop a%2A` drops only the name `a%2A`.
- A name may hold an escaped delimiter, so `drop a%3Db` is accepted. A backslash is accepted after
  `drop`, as a query accepts it, and refused after `session` or `index`.
- `index .` and `index ..` are accepted, and match nothing, since a normal form has no dot segments.
- A `drop` applies to every URL on its hosts, even if it matches no parameter, so their empty
  parameters still go. `=1` isn't empty: its name is, so it sorts first, and only `drop *` drops it.

### The small caller
- An input of just a byte order mark has no lines, so no row is printed.
