# Reviews

Each review describes the library as it was then. The owner has since decided points 1 to 12, and
README.md and NOTES.md say what holds today.

## 2027-01-06, at cccfd29: no bug found

### What I tried
All of it went through the C library, built as README.md says.

- **A model in Python,** written after reading the code, on 1.2 million generated sets of rules, a
  page and a link. It agrees on refusals, bad line numbers, normal forms, pages, keys, parts, segments
  and parameters, and takes each written link to its target. The input had final dots, IPv6, escaped
  delimiters, ties in a sort, rules cut short and stray bytes. valgrind was clean on 20,000 more.
- **Node's URL parser** on 85,149 written links. It reached the target for all but 196, where it
  drops the empty query of a page such as `http://h/a?`, which RFC 3986 keeps.
- **Size.** 21 shapes of link at 1 and 8 million repeats, and 5 shapes of rules at up to a million
  lines or hosts. Time grew about in step with size, and the slowest took 4.2 s, for a 72 MB link.
- **From C.** README.md's examples, the C tests under helgrind, and the small caller with a full
  output device, unreadable input, CRLF, no last newline, and rules from a pipe.

### For the owner to decide
None of these breaks a stated rule, and most follow a line in NOTES.md, but each could hurt a user.
The worst is first.

1. **A numeric address can pass as a name.** The parts of `http://127.1/`, `http://2130706433/`,
   `http://0177.0.0.1/` and `http://0x7f.0.0.1/` give the kind `name`, and curl fetched each from
   127.0.0.1. You chose not to merge these. But a checker that uses the kind to stay off private
   addresses would also let them through. Should they be refused, or have a kind of their own?
2. **Different pages can share a key where `;` separates parameters.** Under `drop sid`, both
   `http://h/?sid=2;page=3` and `http://h/?sid=2;page=4` have the key `http://h/`, so the second is
   never checked. Under `drop utm_*`, `http://h/?utm_id=2?page=4` has that key too.
3. **Some slips in a text of rules are accepted, with no warning, and the rule does nothing.**
   - `drop utm_*, fbclid` keeps `utm_id`, since the comma is part of the name.
   - `site example.com, www.example.com` doesn't list `example.com`. With `secure`, the key of
     `http://www.example.com/a` is `https://example.com,/a`.
   - `site *.example.com` lists no subdomain.
   - A text whose lines end in a lone CR, and whose first line is a comment, has no rules at all.
4. **A host beyond ASCII has several pages.** `BÜCHER.example`, `bücher.example` and
   `xn--bcher-kva.example` are three hosts, and `site bücher.example` doesn't apply to the first,
   though README.md says that case doesn't matter in hosts. Such a site may be visited more than once.
5. **What's in a `data:` or `javascript:` link is treated as a path.**
   `data:text/html,<img src="a/../b.png">` becomes `data:text/b.png%22%3E`, and
   `javascript:go('/a/../b')` becomes `javascript:go('/b')`. That's RFC 3986's rule, but it loses
   content if the written link is put back in a page. `data:image/svg+xml,<svg width="100%"/>` is
   refused with `bad_escape`, so it would be reported as broken.
6. **README.md doesn't say how to free what was made with a heap.** I parsed a URL inside
   `links_TRY(&heap, …)` and then called plain `links_drop_Url`, as its table says. The process aborted
   with `free(): invalid size`. Stet's rule is that the drop has to use the same heap.
7. **A rules file with a byte order mark is refused at line 1,** even if that line is a comment. It's
   reported, but the line looks right in an editor.

## 2027-01-06, at 84ee797: no bug found

### What I tried
I looked where the review above didn't, again through the C library as README.md builds it.

- **Real links.** 107,065 from the documents and sources of Go, Python, Node, Perl and Debian,
  against Node's parser. They differ on 12 hosts beyond ASCII, on 13 links that the library refuses
  as NOTES.md says (templates, a second `@`, a host of dots), and on one host that only Node refuses.
- **Numeric hosts and ports.** A million IPv6 texts and 177,000 IPv4 texts agree with glibc's
  `inet_pton`, and each IPv6 spelling with Python's. Every port is read rightly.
- **"Every answer is as before."** 972,206 pairs of page and link with no final dot get the same
  refusal, or normal form, page, written link and key, as at f75e200.
- **Known answers.** Each of 1.7 million pairs from a small set of awkward URLs gets a link that
  leads back to the target, and is no longer than its normal form.
- **Memory.** 322,560 inputs, with each input and each of the library's blocks beside an unmapped
  page, on a processor with AVX-512. No fault. Nothing leaked in 3 million rounds with refusals.
- **Other callers.** The C tests under eight sets of compiler flags and three sanitizers, and a call
  from C++. Eight threads with 16 KB stacks that free each other's URLs, while their heaps run out
  and the process forks. The small caller piped into itself, and with closed streams.
- **Size.** Links just over 2 and 4 GiB get the right size and ending, in under 45 s. Seven orders of
  a million parameters, and 200,000 nearly equal hosts or names, each take under half a second.
  With two arguments large at once, the slowest were 2.6 s for a million parameters under 3,000
  lengths of `drop` prefix, and 1 ms a link on a page with 500,000 segments.

### For the owner to decide
The seven points above are still open. These break no stated rule either. The worst is first.

8. **A link with no host can still lead curl to a machine.** `localhost:8080/admin` and
   `x:y@127.0.0.1:8080/admin` are accepted with the schemes `localhost` and `x`. Their parts have no
   host, and their pages are the same text. curl 7.88 fetched `/admin` from a local server for both,
   and also went there for `mailto:ann@127.0.0.1:8080`. That's RFC 3986's reading, but it's the harm
   that `no_host` was added to stop. README.md calls `page` "the page to fetch", and doesn't tell a
   checker to look at the scheme first. Likewise, the small caller accepts the page
   `localhost:8080/docs/`, and takes the link `/x` to `localhost:/x`.
9. **Invisible characters around a link aren't whitespace.** On `http://h/d/`, `https://g/a` with a
   no-break space before it leads to `http://h/d/%C2%A0https://g/a`. A byte order mark does the same,
   so the small caller misreads the first link of a file that has one, and exits with 0. NOTES.md
   doesn't say that only a space, tab, LF, form feed and CR are ignored.
10. **More slips in rules are accepted with no warning,** as in point 3.
    - `site example.com secure` lists a host named `secure`, and http stays http.
    - `drop a sort` drops a parameter named `sort`, and sorts nothing.
    - `drop a` with a no-break space after it keeps `a`.
11. **Go misreads one kind of written link.** From `http://h/a/p` to `http://h//x`, the link is
    `..//x`, as an earlier ticket asked. Node follows it as the RFC says, but Go 1.26's `net/url` goes
    to `http://h/x`. It only happened where the target's path begins with `//`.
12. **A key can take 40 times the link's size in memory.** For a path of 10 million slashes, the
    process reached 409 MB, even under an empty text of rules, against 29 MB for the page. README.md
    says that running out aborts, so a checker may want to limit a link's size.
