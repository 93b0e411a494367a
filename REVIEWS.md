# Reviews

## 2027-01-06, at cccfd29: no bug found

### What I tried
All of it went through the C library, built as README.md says.

- **A model in Python,** written after reading the code, on 1.2 million generated sets of rules, a
  page and a link. It agrees on refusals, bad line numbers, normal forms, pages, keys, parts, segments
  and parameters, and takes each written link to its target. The input had final dots, IPv6, escaped
  delimiters, ties in a sort, rules cut short and stray bytes. valgrind was clean on 20,000 more.
- **Node's URL parser** on 85,149 written links. It reached the target for all but 196, where it
  drops the empty query of a page such as `http://h/a?`, which RFC 3986 keeps.
- **Size.** 21 shapes of link at 1 and 8 million repeats, and 5 shapes of rules at up to a million
  lines or hosts. Time grew about in step with size, and the slowest took 4.2 s, for a 72 MB link.
- **From C.** README.md's examples, the C tests under helgrind, and the small caller with a full
  output device, unreadable input, CRLF, no last newline, and rules from a pipe.

### For the owner to decide
None of these breaks a stated rule, and most follow a line in NOTES.md, but each could hurt a user.
The worst is first.

1. **A numeric address can pass as a name.** The parts of `http://127.1/`, `http://2130706433/`,
   `http://0177.0.0.1/` and `http://0x7f.0.0.1/` give the kind `name`, and curl fetched each from
   127.0.0.1. You chose not to merge these. But a checker that uses the kind to stay off private
   addresses would also let them through. Should they be refused, or have a kind of their own?
2. **Different pages can share a key where `;` separates parameters.** Under `drop sid`, both
   `http://h/?sid=2;page=3` and `http://h/?sid=2;page=4` have the key `http://h/`, so the second is
   never checked. Under `drop utm_*`, `http://h/?utm_id=2?page=4` has that key too.
3. **Some slips in a text of rules are accepted, with no warning, and the rule does nothing.**
   - `drop utm_*, fbclid` keeps `utm_id`, since the comma is part of the name.
   - `site example.com, www.example.com` doesn't list `example.com`. With `secure`, the key of
     `http://www.example.com/a` is `https://example.com,/a`.
   - `site *.example.com` lists no subdomain.
   - A text whose lines end in a lone CR, and whose first line is a comment, has no rules at all.
4. **A host beyond ASCII has several pages.** `BÜCHER.example`, `bücher.example` and
   `xn--bcher-kva.example` are three hosts, and `site bücher.example` doesn't apply to the first,
   though README.md says that case doesn't matter in hosts. Such a site may be visited more than once.
5. **What's in a `data:` or `javascript:` link is treated as a path.**
   `data:text/html,<img src="a/../b.png">` becomes `data:text/b.png%22%3E`, and
   `javascript:go('/a/../b')` becomes `javascript:go('/b')`. That's RFC 3986's rule, but it loses
   content if the written link is put back in a page. `data:image/svg+xml,<svg width="100%"/>` is
   refused with `bad_escape`, so it would be reported as broken.
6. **README.md doesn't say how to free what was made with a heap.** I parsed a URL inside
   `links_TRY(&heap, …)` and then called plain `links_drop_Url`, as its table says. The process aborted
   with `free(): invalid size`. Stet's rule is that the drop has to use the same heap.
7. **A rules file with a byte order mark is refused at line 1,** even if that line is a comment. It's
   reported, but the line looks right in an editor.
