// Compares the links that the library writes with the best that a search of all short links finds.

import /links

// Every text of these characters up to that size, shortest first.
fn all_texts(characters: Str, max_size: Size) -> List<Text> {
  var texts: List<Text> = [""], longest: List<Text> = [""]
  for _ in 0..max_size {
    longest = longest.flat_map(text => characters.char_list().map(next => "{text}{next}"))
    texts.extend(longest)
  }

  texts
}

// A written link keeps the slash in `./` and `../`. It's also valid, so unlike a link that's read,
// it has no second `#` (section 3.5) and no colon in its first segment (section 4.2).
fn may_be_written(link: Str) -> Bool {
  path = link.cut('#').0.cut('?').0
  link.count("#") <= 1
    and not path.cut('/').0.has(':')
    and not ["/.", "/.."].any(ending => "/{path}".ends_with(ending))
}

// For each URL on the page's site that one of the links leads to, the best of those links.
fn best_links(page: links.Url, candidates: [Text]) -> Map<List<u8>, Text> {
  var best = Map<List<u8>, Text>()
  for link in candidates {
    if not may_be_written(link) { continue }
    target = page.resolve(link) catch _ { continue }
    if target.parts().host != page.parts().host { continue }

    edit known = best.get_or_insert(target.text(), link)
    if link.size == known.size and known.starts_with("/") and not link.starts_with("/") {
      known = link
    }
  }

  best
}

test "no link within a site is shorter, and one from the root never wins a tie" {
  // The first search reaches ties two folders up, and the second has every delimiter.
  (characters, max_size) = each(("ab./", 7), ("a./:?#", 5))
  page = links.parse(
    each(
      "http://h/",
      "http://h/a?",
      "http://h/a/?a#a",
      "http://h/a/b/a",
      "http://h/ab/a/b/",
      "http://h//a//",
      "s:/a/a:?a",
    )
  )

  best = best_links(page, all_texts(characters, max_size))
  expect best.size > 1000
  for target, link in best {
    expect page.link_to(links.parse(target)).utf8_lossy() == link
  }
}
