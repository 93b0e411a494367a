// Takes a page's address as its argument, and the links on that page on standard input, one to a
// line. For each link it prints the page to fetch, a tab, and a short way to write the link.
#define _POSIX_C_SOURCE 200809L
#include <stdio.h>
#include <stdlib.h>
#include <string.h>
#include "links.h"

static void report(const char *what, links_Problem problem) {
  links_Str message = links_describe(problem);
  fprintf(stderr, "%s: %.*s\n", what, (int)message.size, message.data);
}

static void print_and_free(links_U8List text, char end) {
  if (text.size > 0) fwrite(text.data, 1, text.size, stdout);
  putchar(end);
  links_drop_U8List(&text);
}

int main(int argc, char **argv) {
  if (argc != 2) {
    fputs("usage: resolve PAGE < LINKS\n", stderr);
    return 2;
  }

  links_UrlOrProblem page = links_parse((links_Bytes){(const uint8_t *)argv[1], strlen(argv[1])});
  if (page.kind == links_UrlOrProblem_failed) {
    report("page", page.failed);
    return 2;
  }

  int status = 0;
  char *line = NULL;
  size_t capacity = 0;
  ssize_t size;
  for (size_t number = 1; (size = getline(&line, &capacity, stdin)) >= 0; number++) {
    // The library ignores whitespace around a link, so the newline can stay.
    links_UrlOrProblem target = links_Url_resolve(&page.ok, (links_Bytes){(const uint8_t *)line, (size_t)size});
    if (target.kind == links_UrlOrProblem_failed) {
      char where[32];
      snprintf(where, sizeof where, "line %zu", number);
      report(where, target.failed);
      status = 1;
      continue;
    }

    print_and_free(links_Url_page(&target.ok), '\t');
    print_and_free(links_Url_link_to(&page.ok, &target.ok), '\n');
    links_drop_Url(&target.ok);
  }

  if (!feof(stdin) || fflush(stdout) != 0 || ferror(stdout)) {
    perror("resolve");
    status = 2;
  }
  free(line);
  links_drop_Url(&page.ok);
  return status;
}
