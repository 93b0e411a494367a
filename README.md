# links

This library keeps a link checker from visiting the same page under different spellings. A program in
C gives it each link, with the address of the page that the link was on. The library works out where
the link leads, following RFC 3986, and gives back one spelling of that URL, called its normal form.

It can also split a URL into its parts, write a short link from one page to another, and give a page
one key under its site's own rules. It does no fetching.

## Try it

These commands build the library, and a small caller in C that uses it. Run them in this folder.

    stet release links.stet --lib c -o out
    cc -O2 -iquote out hosts/c/resolve.c out/liblinks.a -pthread -o out/resolve

### Follow a page's links

The small caller takes a page's address as its argument, and reads that page's links, one to a line.

    printf '%s\n' 'HTTP://Example.com:80/docs/./b.html#top' '../%7eann/a%2fb' |
      out/resolve http://example.com/docs/a.html

For each link, it prints the page to fetch, a tab, and a short way to write the link.

    http://example.com/docs/b.html	b.html#top
    http://example.com/~ann/a%2Fb	/~ann/a%2Fb

### Give two spellings of a page one key

A site may serve one page under spellings that RFC 3986 can't call the same. A file of rules says
which they are, and the small caller takes that file as its second argument.

    cat >out/shop.rules <<'END'
    # every site
    drop utm_* fbclid

    site example.com www.example.com
      secure
      index index.html default.aspx
      session jsessionid
      sort
    END
    printf '%s\n' 'index.html;jsessionid=A1?page=3&utm_id=4&cat=2' 'https://example.com/shop/?cat=2&page=3' |
      out/resolve http://www.example.com/shop/ out/shop.rules | cut -f 1,3

Each row now has the link's key as a third column, which `cut` shows here beside the page to fetch.
The two links have the same key, so a checker needs to visit only one of them.

    http://www.example.com/shop/index.html;jsessionid=A1?page=3&utm_id=4&cat=2	https://example.com/shop/?cat=2&page=3
    https://example.com/shop/?cat=2&page=3	https://example.com/shop/?cat=2&page=3

### Call it from C

This program follows one link. Save it as out/example.c.

```c
#include <stdio.h>
#include <string.h>
#include "links.h"

static links_Bytes bytes(const char *text) { return (links_Bytes){(const uint8_t *)text, strlen(text)}; }

int main(void) {
  links_UrlOrProblem page = links_parse(bytes("https://example.com/docs/index.html"));
  if (page.kind == links_UrlOrProblem_failed) return 1;

  links_UrlOrProblem target = links_Url_resolve(&page.ok, bytes("../%7Eann/#top"));
  if (target.kind == links_UrlOrProblem_ok) {
    links_U8List text = links_Url_page(&target.ok);
    printf("%.*s\n", (int)text.size, (const char *)text.data);  // https://example.com/~ann/
    links_drop_U8List(&text);
    links_drop_Url(&target.ok);
  } else {
    links_Str why = links_describe(target.failed);
    fprintf(stderr, "%.*s\n", (int)why.size, why.data);
  }
  links_drop_Url(&page.ok);
}
```

These commands build it and run it, and it prints `https://example.com/~ann/`.

    cc -O2 -iquote out out/example.c out/liblinks.a -pthread -o out/example
    out/example

These are all of the library's calls.

| Function | Returns | Free it with |
|-|-|-|
| `links_parse(address)` | A URL, or a problem | `links_drop_Url` |
| `links_normalize(address)` | The normal form, or a problem | `links_drop_U8List` |
| `links_Url_resolve(&page, link)` | Where the link leads, or a problem | `links_drop_Url` |
| `links_Url_text(&url)` | The normal form | `links_drop_U8List` |
| `links_Url_page(&url)` | The same without the fragment: the page to fetch if its scheme is one that you fetch, and its key if there are no rules | `links_drop_U8List` |
| `links_parse_rules(text)` | Rules, or the first bad line in `failed.number` | `links_drop_Rules` |
| `links_Url_key(&url, &rules)` | The key for a set of visited pages | `links_drop_U8List` |
| `links_Url_link_to(&page, &target)` | A short link to the target | `links_drop_U8List` |
| `links_Url_parts(&url)` | Scheme, user, host and its numeric address, port, path, query and fragment | |
| `links_Url_segments(&url)` | The path's segments | `links_drop_BytesList` |
| `links_Url_parameters(&url)` | The query's names and values | `links_drop_ParameterList` |
| `links_describe(problem)` | A message | |

To use keys, read the rules once with `links_parse_rules`, and keep `links_Url_key` in the set of
visited pages. Go on fetching `links_Url_page`, since the site may not serve the key.

## Rules and limits

NOTES.md has the finer rules, such as what happens to links that aren't strictly valid.

### Look at the scheme before you fetch

**The library accepts links of any scheme, so look at the scheme in the parts before you fetch.**
`mailto:ann@127.0.0.1:8080` and `localhost:8080/admin` have no host in their parts, yet curl takes
both to that machine.

### The normal form

The normal form has the scheme and host in lower case, no dot segments, one spelling for each escape
and IPv6 address, and at least `/` after a host. It leaves out the default port of http, https, ws, wss
and ftp, which are called the web schemes here.

### Hosts under the web schemes

A host name means the same without its final dots, and is written without them, so
`https://example.com./` is `https://example.com/`. A host in brackets or under another scheme keeps
its dots.

An address whose host is missing, empty or only dots is refused with `no_host`, even if it has a user
or a port. So is a link that would lead to one, such as `///other/x` on an https page. No host is
guessed, and the link isn't read as relative, so the RFC's own example `http:g` is refused. Other
schemes need no host.

A host that ends in a number is refused with `unclear_address` unless it's a plain IPv4 address, since
curl fetches `127.1` and `2130706433` from 127.0.0.1. A host that isn't in brackets ends in a number
if, tidied and without its final dots, its last label is one or more digits, or `0x` and zero or more
hex digits. A name can still lead to a private address, as `localhost` and full-width digits do. So a
checker that has to stay off those must also check the address that it connects to.

### Keys

A key starts as the normal form without its fragment. Under http and https, the rules then change it:

| Rule | What it does |
|-|-|
| `site HOST...` | Begins a section for just those hosts, on any port. Each becomes the first. The user and port stay. |
| `secure` | Turns http into https, unless the normal form has a port. |
| `session NAME...` | Removes `;NAME` and `;NAME=value` from each segment, unless that would leave it as `.` or `..`. |
| `index NAME...` | Then removes a last segment that's a NAME. The slash before it stays. |
| `drop NAME...` | Removes the parameters with such a name. Here alone, a final `*` matches any ending. A parameter that holds an unescaped `;` is removed only by the name `*` alone. |
| `sort` | Orders the parameters by the bytes of their names. Those with equal names keep their order. |

Rules add up, and those before the first section apply to every host. Where any `drop` or `sort`
applies, empty parameters go too, and so does a `?` with nothing after it. Hosts and names are tidied
as in an http link, so `%73id` matches `sid`, `example.com.` is `example.com`, and case matters in
names but not in hosts.

Only `&` ends a parameter, but some sites also use `;`. So `drop sid` keeps all of `sid=2;page=3`,
which sorts as one parameter named `sid`. Such a page isn't lost, but may be visited twice.

A line ends in LF or CRLF, and spaces and tabs separate its words. A blank line is ignored, as is one
whose first word begins with `#`, and one byte order mark at the very start of the text. The whole text
is refused, with the number of its first bad line, if a line has:

- an unknown first word, no hosts or names where they're needed, or anything after `secure` or `sort`;
- a host that an http link couldn't have, that has a user, port or path, or that's already named;
- a name that holds any of `/ ? # & = ;`, or that its part of a link would refuse;
- an unescaped comma or no-break space in a host or a name, or an unescaped `*` in a host;
- a host written exactly as `site`, `secure`, `session`, `index`, `drop` or `sort`;
- a CR with no LF after it, even in a comment.

### Memory and threads

Text is a pointer and a size, with no zero byte after it. Parts, segments and parameters keep their
escapes, and point into the URL, so don't use them once it's freed. Several threads may use one URL,
or one `links_Rules`, at once.

Running out of memory aborts the process, unless the call is inside `links_TRY`. If that was given a
heap, everything that was made with the heap is then lost.

What was made inside `links_TRY` with a heap must be freed inside `links_TRY` with that heap, as in
`links_TRY(&heap, links_drop_Url(&url))`. A plain `links_drop_Url` can abort the process.

A key can take about 40 times its link's size in memory, which is over 400 MB for 10 million slashes.
So a checker may want to limit a link's size.

### The small caller

It prints a row only if the target has a web scheme, or if both it and the page have the scheme
`file`. For any other target it says `line N: not a page to fetch` on standard error, and goes on, with
no effect on its exit status. It ignores one byte order mark at the very start of its input.

If a link is refused, it says why on standard error, goes on, and exits with 1 at the end. If its
arguments are wrong, the page is refused, or the file of rules is unreadable or refused, it says so,
prints no links, and exits with 2.

## What's proved

The proofs hold the library to src/rfc.stet, which says what a link means and which links are
refused, by RFC 3986 and the choices in NOTES.md. It calls none of the library's code. "Means" and
"leads" below are as that file has them, so `a` means the same as `%61`, and `/` doesn't mean the
same as `%2F`. That isn't always how a browser or curl reads a link:

- An IPv4 address is four decimal numbers with no leading zeros. So `http://127.1/` is refused, and
  the host of `git://127.1/` is a name.
- Only ASCII letters have a case, and there's no Punycode. So `BÜCHER.example`, `bücher.example` and
  `xn--bcher-kva.example` are three hosts.
- Every path loses its dot segments, which can change the content of a `data:` or `javascript:` link.

### Reading a link

- An address or a link is refused just when src/rfc.stet says so. All others are accepted or repaired.
- A refused address or link really has the problem that it's reported with. If it has several, any
  of them may be reported.
- A link that isn't refused leads where section 5.2 of the RFC says, from any page, with or without
  a host.
- Such a link keeps the page's scheme, user, host and port, unless it begins with `//` (after any
  whitespace) or has a colon in its first segment.
- What follows the `#` never changes the `page`, and only a control character there gets an address
  or a link refused. So the stray `%` in `b.html#100%` does no harm.
- The parts are the URL's own components, with the scheme's default for a missing port, and the
  right kind and bytes for an IP address.
- The segments are the path, after any first slash, cut at every slash. The parameters are the query
  cut at every `&`, without the empty ones, each named up to its first `=`.

### Hosts

- An address or a link that names a host, and isn't refused, leads to that host. Only a name's final
  dots are left out, and only under http, https, ws, wss and ftp.
- Under those five schemes, a `.` or `%2E` after a host name makes no difference. The URL, its `page`
  and its key are the same, or it's refused both ways.
- Under those five, every URL has a host that isn't empty and doesn't end in a dot. Its parts, its
  normal form and its `page` all have that same host.
- Under those five, a host that ends in a number is an IPv4 address in the parts, or is refused.

### Normal forms and written links

- A normal form means what the address did, or where the link leads. So an escaped slash stays
  escaped, and a port is left out only if it's the default of a web scheme.
- Two addresses get the same normal form just when they mean the same. Two URLs get the same `page`
  just when they mean the same apart from their fragments.
- Normalizing twice gives the same text as normalizing once, and the second time is never refused.
- Normal forms, pages and written links are printable ASCII, with no space or line break.
- A link that the library writes for a page resolves, on that page, to the normalized target.
- A written link is relative whenever the target has a host and the page's scheme. It's empty just
  when the target is the page without its fragment.
- If such a target also has the page's user, host and port, the link has a path only if it needs one.
  That path is the shortest valid one, except that a final `./` or `../` keeps its slash. It begins
  at the root only if that's shorter.

### Rules and keys

src/rule_text.stet says what a text of rules means and which lines are bad. `is_key_of` in
promises/keys.stet, with the end of src/keys.stet, says what the rules do to a URL.

- A text of rules is refused just when it has a bad line, and with the number of the first.
- A text with a CR that no LF follows is always refused.
- A key is made with just the rules that the text gives the URL's host, as the table in Keys says.
- A key is a normal form, and is its own key under the same rules.
- Two http or https URLs share a key just when they differ only in their fragments and in ways that
  the rules allow. So they need the same user and port, and the same host or two of one section.
- Unless `drop *` applies to its host, a URL's key keeps every parameter that holds an unescaped `;`.
- A URL with another scheme shares a key only with those that have its `page`.
- If no section lists a URL's host, and there's no rule before the first section, its key is its
  `page`. So under an empty text, every key is the `page`.

### Every call

No address, link or text of rules makes a call panic or loop forever, given enough memory.

The proofs stop at the exported functions, so they assume that C keeps to the rules in links.h. They
also rely on the proofs in Stet's standard library, which reads and prints the IP addresses, sorts,
and looks up hosts and names.

## What's only tested

- Only tests show that src/rfc.stet reads the RFC rightly. They have every example in section 5.4,
  check each byte in each component, and compare generated links with another parser and resolver.
- Only tests show that the claims about keys read the rules rightly. They have examples of each rule,
  and compare keys under generated rules with a slow model.
- The message for each problem is compared with an example.
- A search of short links checks that a whole written link is the shortest within its site.
- The small caller is tested, and so are the calls from C. That includes several threads on one URL or
  one set of rules, running out of memory, and freeing a URL with its heap.
- Links, pages and rules of several megabytes have to be handled within a time limit.

`stet prove` checks the proofs, and `stet test --scripts` runs all of the tests.
