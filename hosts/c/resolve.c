// Takes a page's address as its argument, and the links on that page on standard input, one to a
// line. For each link it prints the page to fetch, a tab, and a short way to write the link.
// If a second argument names a file of rules, another tab and the link's key follow.
// A link that's refused, or that doesn't lead to a page, is reported on standard error instead.
#define _POSIX_C_SOURCE 200809L
#include <errno.h>
#include <stdio.h>
#include <stdlib.h>
#include <string.h>
#include "links.h"

static void report(const char *what, links_Problem problem) {
  links_Str message = links_describe(problem);
  fprintf(stderr, "%s: %.*s\n", what, (int)message.size, message.data);
}

static void print_and_free(links_U8List text, char end) {
  if (text.size > 0) fwrite(text.data, 1, text.size, stdout);
  putchar(end);
  links_drop_U8List(&text);
}

static bool equals(links_Bytes text, const char *other) {
  return text.size == strlen(other) && memcmp(text.data, other, text.size) == 0;
}

// Under another scheme, a fetcher may guess a host that the parts don't show, as curl does for
// `localhost:8080/admin`. Only a file may lead to a file.
static bool is_page_to_fetch(const links_Url *page, const links_Url *target) {
  static const char *const web_schemes[] = {"http", "https", "ws", "wss", "ftp"};
  links_Bytes scheme = links_Url_parts(target).scheme;
  for (size_t i = 0; i < sizeof web_schemes / sizeof *web_schemes; i++) {
    if (equals(scheme, web_schemes[i])) return true;
  }
  return equals(scheme, "file") && equals(links_Url_parts(page).scheme, "file");
}

static links_Bytes after_byte_order_mark(links_Bytes text) {
  if (text.size < 3 || memcmp(text.data, "\xef\xbb\xbf", 3) != 0) return text;
  return (links_Bytes){text.data + 3, text.size - 3};
}

// Returns the rest of the file, which may be a pipe, or NULL with the reason in errno.
static uint8_t *read_all(FILE *file, size_t *size) {
  uint8_t *text = NULL;
  *size = 0;
  for (size_t capacity = 4096;; capacity *= 2) {
    uint8_t *larger = realloc(text, capacity);
    if (larger == NULL) break;
    text = larger;
    *size += fread(text + *size, 1, capacity - *size, file);
    if (ferror(file)) break;
    if (feof(file)) return text;
  }
  free(text);
  return NULL;
}

// Says why, and returns false, if the file is unreadable or refused.
static bool read_rules(const char *path, links_Rules *rules) {
  size_t size = 0;
  FILE *file = fopen(path, "rb");
  uint8_t *text = file == NULL ? NULL : read_all(file, &size);
  if (text == NULL) fprintf(stderr, "%s: can't read the rules: %s\n", path, strerror(errno));
  if (file != NULL) fclose(file);
  if (text == NULL) return false;

  links_RulesOrBadLine parsed = links_parse_rules((links_Bytes){text, size});
  free(text);
  if (parsed.kind == links_RulesOrBadLine_failed) {
    fprintf(stderr, "%s: line %lld isn't a valid rule\n", path, (long long)parsed.failed.number);
    return false;
  }
  *rules = parsed.ok;
  return true;
}

int main(int argc, char **argv) {
  if (argc != 2 && argc != 3) {
    fputs("usage: resolve PAGE [RULES] < LINKS\n", stderr);
    return 2;
  }

  links_UrlOrProblem page = links_parse((links_Bytes){(const uint8_t *)argv[1], strlen(argv[1])});
  if (page.kind == links_UrlOrProblem_failed) {
    report("page", page.failed);
    return 2;
  }

  bool has_rules = argc == 3;
  links_Rules rules;
  if (has_rules && !read_rules(argv[2], &rules)) {
    links_drop_Url(&page.ok);
    return 2;
  }

  int status = 0;
  char *line = NULL;
  size_t capacity = 0;
  ssize_t size;
  for (size_t number = 1; (size = getline(&line, &capacity, stdin)) >= 0; number++) {
    links_Bytes link = {(const uint8_t *)line, (size_t)size};
    if (number == 1) link = after_byte_order_mark(link);
    if (link.size == 0) continue;  // The input was just the mark, so it has no lines.

    // The library ignores whitespace around a link, so the newline can stay.
    links_UrlOrProblem target = links_Url_resolve(&page.ok, link);
    if (target.kind == links_UrlOrProblem_failed) {
      char where[32];
      snprintf(where, sizeof where, "line %zu", number);
      report(where, target.failed);
      status = 1;
      continue;
    }

    if (is_page_to_fetch(&page.ok, &target.ok)) {
      print_and_free(links_Url_page(&target.ok), '\t');
      print_and_free(links_Url_link_to(&page.ok, &target.ok), has_rules ? '\t' : '\n');
      if (has_rules) print_and_free(links_Url_key(&target.ok, &rules), '\n');
    } else {
      fprintf(stderr, "line %zu: not a page to fetch\n", number);
    }
    links_drop_Url(&target.ok);
  }

  if (!feof(stdin) || fflush(stdout) != 0 || ferror(stdout)) {
    perror("resolve");
    status = 2;
  }
  free(line);
  if (has_rules) links_drop_Rules(&rules);
  links_drop_Url(&page.ok);
  return status;
}
