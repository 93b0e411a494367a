# links

A library for C that splits URLs into parts, resolves links against a base, and writes a normal
form or a short relative link, following RFC 3986. It does no fetching.

The normal form has the scheme and host in lower case, no dot segments, one spelling for each escape
and IPv6 address, at least `/` after a host, and no default port for http, https, ws, wss or ftp.
NOTES.md says what happens to links that aren't strictly valid.

## Build it and try it

    stet release links.stet --lib c -o out
    cc -O2 -iquote out hosts/c/resolve.c out/liblinks.a -pthread -o out/resolve
    printf '%s\n' 'HTTP://Example.com:80/docs/./b.html#top' '../%7eann/a%2fb' |
      out/resolve http://example.com/docs/a.html

For each link, that small caller prints the page to fetch and a short way to write the link:

    http://example.com/docs/b.html	b.html#top
    http://example.com/~ann/a%2Fb	/~ann/a%2Fb

## Call it

```c
#include <stdio.h>
#include <string.h>
#include "links.h"

static links_Bytes bytes(const char *text) { return (links_Bytes){(const uint8_t *)text, strlen(text)}; }

int main(void) {
  links_UrlOrProblem page = links_parse(bytes("https://example.com/docs/index.html"));
  if (page.kind == links_UrlOrProblem_failed) return 1;

  links_UrlOrProblem target = links_Url_resolve(&page.ok, bytes("../%7Eann/#top"));
  if (target.kind == links_UrlOrProblem_ok) {
    links_U8List text = links_Url_page(&target.ok);
    printf("%.*s\n", (int)text.size, (const char *)text.data);  // https://example.com/~ann/
    links_drop_U8List(&text);
    links_drop_Url(&target.ok);
  } else {
    links_Str why = links_describe(target.failed);
    fprintf(stderr, "%.*s\n", (int)why.size, why.data);
  }
  links_drop_Url(&page.ok);
}
```

| Function | Returns | Free it with |
|-|-|-|
| `links_parse(address)` | A URL, or a problem | `links_drop_Url` |
| `links_normalize(address)` | The normal form, or a problem | `links_drop_U8List` |
| `links_Url_resolve(&page, link)` | Where the link leads, or a problem | `links_drop_Url` |
| `links_Url_text(&url)` | The normal form | `links_drop_U8List` |
| `links_Url_page(&url)` | The same without the fragment: the key for a set of visited pages | `links_drop_U8List` |
| `links_Url_link_to(&page, &target)` | A short link to the target | `links_drop_U8List` |
| `links_Url_parts(&url)` | Scheme, user, host and its numeric address, port, path, query and fragment | |
| `links_Url_segments(&url)` | The path's segments | `links_drop_BytesList` |
| `links_Url_parameters(&url)` | The query's names and values | `links_drop_ParameterList` |
| `links_describe(problem)` | A message | |

Text is a pointer and a size, with no zero byte after it. Parts, segments and parameters keep their
escapes, and point into the URL, so don't use them once it's freed. Several threads may use one URL
at once. Running out of memory aborts the process, unless the call is inside `links_TRY`.

## What's proved

- Normalizing twice gives the same text as normalizing once, and the second time is never refused.
- Once a component is split off, tidying its escapes keeps the bytes that it stands for (apart from
  case, in a host), and keeps each delimiter distinct from its escape. So an escaped slash stays
  escaped. Which characters are delimiters is only tested, against the RFC's grammar.
- A link that the library writes resolves to the normalized target. A relative link is checked for
  that on every call, and if it fails the full normal form is written, which is proved to resolve.
- Removing dot segments gives just what the steps in section 5.2.4 give.
- A link that doesn't begin with `//` (after any whitespace), and has no colon in its first segment,
  keeps the page's scheme, user, host and port, unless it's refused.
- No input makes a call panic or loop forever, given enough memory.

These rely on the proofs in Stet's standard library, which reads and prints the IP addresses.

## What's only tested

- That a link is split in the right places and leads where the RFC says. The tests have every example
  in section 5.4, and compare generated links with another parser and resolver.
- That equivalent spellings get the same normal form, and which links are refused.
- That a written link is short, and is relative whenever the target has the page's scheme and a host.
- The parts, segments and parameters, the calls from C, and links of several megabytes.
