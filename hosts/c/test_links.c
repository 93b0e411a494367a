// Calls each export from C, to check what crosses between the two languages.
#undef NDEBUG
#include <assert.h>
#include <pthread.h>
#include <stdio.h>
#include <stdlib.h>
#include <string.h>
#include "links.h"

static links_Bytes bytes(const char *text) { return (links_Bytes){(const uint8_t *)text, strlen(text)}; }

static bool equals(links_Bytes actual, const char *expected) {
  return actual.size == strlen(expected) && (actual.size == 0 || memcmp(actual.data, expected, actual.size) == 0);
}

static void expect_and_free(links_U8List actual, const char *expected) {
  assert(equals((links_Bytes){actual.data, actual.size}, expected));
  links_drop_U8List(&actual);
}

static links_Url ok(links_UrlOrProblem result) {
  assert(result.kind == links_UrlOrProblem_ok);
  return result.ok;
}

static void test_normal_form(void) {
  links_U8ListOrProblem normal = links_normalize(bytes("HTTP://H:80/a/../%7e%2f\xe9"));
  assert(normal.kind == links_U8ListOrProblem_ok);
  expect_and_free(normal.ok, "http://h/~%2F%E9");
}

static void expect_refused(links_Bytes address, links_Problem problem) {
  links_UrlOrProblem result = links_parse(address);
  assert(result.kind == links_UrlOrProblem_failed && result.failed == problem);
  assert(links_describe(problem).size > 0);
}

static void test_problems(void) {
  expect_refused((links_Bytes){NULL, 0}, links_Problem_no_scheme);
  expect_refused(bytes("http://h/a?b%#c"), links_Problem_bad_escape);
  expect_refused((links_Bytes){(const uint8_t *)"a:b\0c", 5}, links_Problem_bad_character);
  expect_refused(bytes("http://ann@[::g]"), links_Problem_bad_address);
  expect_refused(bytes("http://ann@h:65536"), links_Problem_bad_port);
  expect_refused(bytes("http://ann@:81/other?q#f"), links_Problem_no_host);
  expect_refused(bytes("http://./"), links_Problem_no_host);
  expect_refused(bytes("http://ann@127.1:81/a?q#f"), links_Problem_unclear_address);
}

// A caller may have been built with these numbers, or have stored them.
_Static_assert(links_Problem_no_scheme == 0 && links_Problem_bad_escape == 1 && links_Problem_bad_character == 2 &&
                   links_Problem_bad_address == 3 && links_Problem_bad_port == 4 && links_Problem_no_host == 5 &&
                   links_Problem_unclear_address == 6,
               "each problem keeps its number");

static void test_parts(void) {
  char address[] = "https://ann@[0::1]/a/b%2fc?x=1&y#top";
  links_Url url = ok(links_parse(bytes(address)));
  memset(address, 0, sizeof address);  // A Url keeps nothing of the caller's.

  links_Parts parts = links_Url_parts(&url);
  assert(equals(parts.scheme, "https") && equals(parts.path, "/a/b%2Fc"));
  assert(parts.userinfo.is_some && equals(parts.userinfo.value, "ann"));
  assert(parts.host.is_some && equals(parts.host.value.text, "[::1]"));
  assert(parts.host.value.kind.kind == links_HostKind_ipv6 && parts.host.value.kind.ipv6.data[15] == 1);
  assert(parts.port.is_some && parts.port.value == 443);
  assert(parts.query.is_some && equals(parts.query.value, "x=1&y"));
  assert(parts.fragment.is_some && equals(parts.fragment.value, "top"));

  links_BytesList segments = links_Url_segments(&url);
  assert(segments.size == 2 && equals(segments.data[0], "a") && equals(segments.data[1], "b%2Fc"));
  links_drop_BytesList(&segments);

  links_ParameterList parameters = links_Url_parameters(&url);
  assert(parameters.size == 2 && equals(parameters.data[0].name, "x"));
  assert(parameters.data[0].value.is_some && equals(parameters.data[0].value.value, "1"));
  assert(equals(parameters.data[1].name, "y") && !parameters.data[1].value.is_some);
  links_drop_ParameterList(&parameters);

  links_drop_Url(&url);
}

static void test_absent_parts(void) {
  links_Url url = ok(links_parse(bytes("mailto:")));
  links_Parts parts = links_Url_parts(&url);
  assert(!parts.userinfo.is_some && !parts.host.is_some && !parts.port.is_some);
  assert(parts.path.size == 0 && !parts.query.is_some && !parts.fragment.is_some);
  links_drop_Url(&url);
}

static void expect_ipv4(const char *address, const char *host, const uint8_t expected[4]) {
  links_Url url = ok(links_parse(bytes(address)));
  links_Parts parts = links_Url_parts(&url);
  assert(parts.host.is_some && equals(parts.host.value.text, host));
  assert(parts.host.value.kind.kind == links_HostKind_ipv4);
  assert(memcmp(parts.host.value.kind.ipv4.data, expected, 4) == 0);
  links_drop_Url(&url);
}

static void test_ipv4(void) {
  expect_ipv4("http://192.0.2.7", "192.0.2.7", (uint8_t[]){192, 0, 2, 7});
  expect_ipv4("http://127.0.0.1.:8080/", "127.0.0.1", (uint8_t[]){127, 0, 0, 1});
}

static char *append(char *end, const char *text, size_t times) {
  size_t size = strlen(text);
  for (size_t i = 0; i < times; i++, end += size) memcpy(end, text, size);
  return end;
}

// The proofs say that each call ends, but not how soon. A quadratic one would run out of time here.
static void test_long_page(void) {
  enum { COUNT = 1000000 };
  char *address = calloc(8, COUNT);
  assert(address != NULL);
  char *end = append(address, "http://h/", 1);
  end = append(end, "a/", COUNT);
  end = append(end, "?", 1);
  append(end, "x=1&", COUNT);
  links_Url page = ok(links_parse(bytes(address)));

  links_BytesList segments = links_Url_segments(&page);
  assert(segments.size == COUNT + 1 && equals(segments.data[COUNT - 1], "a"));
  links_drop_BytesList(&segments);

  links_ParameterList parameters = links_Url_parameters(&page);
  assert(parameters.size == COUNT && equals(parameters.data[COUNT - 1].name, "x"));
  links_drop_ParameterList(&parameters);

  char *link = address;
  strcpy(append(link, "../", COUNT / 4), "b");
  links_Url target = ok(links_Url_resolve(&page, bytes(link)));
  expect_and_free(links_Url_link_to(&page, &target), link);

  links_drop_Url(&target);
  links_drop_Url(&page);
  free(address);
}

static void run_in_several_threads(void *(*work)(void *), void *shared) {
  enum { THREADS = 4 };
  pthread_t threads[THREADS];
  for (int i = 0; i < THREADS; i++) assert(pthread_create(&threads[i], NULL, work, shared) == 0);
  for (int i = 0; i < THREADS; i++) assert(pthread_join(threads[i], NULL) == 0);
}

static void *follow_links(void *page) {
  for (int round = 0; round < 2000; round++) {
    links_Url target = ok(links_Url_resolve(page, bytes("/docs/./b/%63#top")));
    expect_and_free(links_Url_text(&target), "http://h/docs/b/c#top");
    expect_and_free(links_Url_page(&target), "http://h/docs/b/c");
    expect_and_free(links_Url_link_to(page, &target), "../b/c#top");
    links_drop_Url(&target);
  }
  return NULL;
}

static void test_threads_share_a_page(void) {
  links_Url page = ok(links_parse(bytes("http://h/docs/a/index.html")));
  run_in_several_threads(follow_links, &page);
  links_drop_Url(&page);
}

static links_Rules accepted(links_Bytes text) {
  links_RulesOrBadLine result = links_parse_rules(text);
  assert(result.kind == links_RulesOrBadLine_ok);
  return result.ok;
}

static void expect_key(const links_Rules *rules, const char *address, const char *expected) {
  links_Url url = ok(links_parse(bytes(address)));
  expect_and_free(links_Url_key(&url, rules), expected);
  links_drop_Url(&url);
}

#define EACH_RULE "drop utm_*\nsite h www.h\nsecure\nindex i\nsession s\ndrop sid\nsort"

static void expect_each_rule(const links_Rules *rules) {
  expect_key(rules, "http://www.h/a;s=1/i?z&utm_id=2&sid&b#top", "https://h/a/?b&z");
  expect_key(rules, "http://other/a;s=1/i?z&utm_id=2&sid&b#top", "http://other/a;s=1/i?z&sid&b");
}

static void test_keys(void) {
  char text[] = EACH_RULE;
  links_Rules rules = accepted(bytes(text));
  memset(text, 0, sizeof text);  // Rules keep nothing of the caller's.
  expect_each_rule(&rules);
  links_drop_Rules(&rules);

  rules = accepted((links_Bytes){NULL, 0});
  expect_key(&rules, "http://h/i?b&&a#x", "http://h/i?b&&a");
  links_drop_Rules(&rules);

  links_RulesOrBadLine refused = links_parse_rules(bytes(EACH_RULE "\nsite g H"));
  assert(refused.kind == links_RulesOrBadLine_failed && refused.failed.number == 8);
}

static void *ask_for_keys(void *rules) {
  for (int round = 0; round < 2000; round++) expect_each_rule(rules);
  return NULL;
}

static void test_threads_share_rules(void) {
  links_Rules rules = accepted(bytes(EACH_RULE));
  run_in_several_threads(ask_for_keys, &rules);
  links_drop_Rules(&rules);
}

// This would run out of time if each piece of a link were tried against each name, if the rules for
// every host were copied into each section, or if a sort read all of a long name for each comparison.
static void test_long_link_under_many_rules(void) {
  enum { NAMES = 100000, COUNT = 1000000 };
  char *text = calloc(20, COUNT), *expected = calloc(20, COUNT);
  assert(text != NULL && expected != NULL);
  char *end = text;
  for (int i = 0; i < NAMES; i++) end += sprintf(end, "drop d%d p%d_*\nsession s%d\n", i, i, i);
  for (int i = 0; i < NAMES; i++) end += sprintf(end, "site h%d\nsort\n", i);
  links_Rules rules = accepted(bytes(text));

  end = append(append(text, "http://h7/a", 1), ";s7;v", COUNT);
  end = append(append(end, "?", 1), "z", 4 * COUNT);
  *append(end, "&p7_x&q", COUNT) = 0;
  end = append(append(expected, "http://h7/a", 1), ";v", COUNT);
  end = append(append(end, "?", 1), "q&", COUNT);
  append(end, "z", 4 * COUNT);
  expect_key(&rules, text, expected);

  links_drop_Rules(&rules);
  free(expected);
  free(text);
}

static void use_each_allocating_call(void) {
  test_normal_form();
  test_parts();
  test_keys();
  links_Url page = ok(links_parse(bytes("http://ann@h/a/b/c?q")));
  links_Url target = ok(links_Url_resolve(&page, bytes("../d e?r#f")));
  expect_and_free(links_Url_page(&target), "http://ann@h/a/d%20e?r");
  expect_and_free(links_Url_link_to(&page, &target), "../d%20e?r#f");
  links_drop_Url(&target);
  links_drop_Url(&page);
}

// Each allocation counts down, and the one that finds zero fails.
static void *allocate_until_zero(void *left, size_t size) { return (*(int *)left)-- == 0 ? NULL : malloc(size); }

static void release(void *context, void *block) {
  (void)context;
  free(block);
}

static links_TryStatus try_with_allocations(int allowed) {
  links_Heap heap = {.allocate = allocate_until_zero, .release = release, .context = &allowed};
  links_TryStatus status = links_TRY(&heap, use_each_allocating_call());
  assert(heap.size == 0);
  assert(allowed < 0 ? status == links_OUT_OF_MEMORY : status == links_RETURNED);
  return status;
}

static void test_each_allocation_may_fail(void) {
  int allowed = 0;
  while (try_with_allocations(allowed) != links_RETURNED) allowed++;
  assert(allowed > 0);
}

// README.md tells a caller to free a value with the heap that it was made with.
static void test_freeing_with_a_heap(void) {
  links_Heap heap = {0};
  links_UrlOrProblem url;
  assert(links_TRY(&heap, url = links_parse(bytes("http://h/a?q"))) == links_RETURNED);
  assert(url.kind == links_UrlOrProblem_ok && heap.size > 0);
  assert(links_TRY(&heap, links_drop_Url(&url.ok)) == links_RETURNED);
  assert(heap.size == 0);
}

int main(void) {
  test_normal_form();
  test_problems();
  test_parts();
  test_absent_parts();
  test_ipv4();
  test_long_page();
  test_threads_share_a_page();
  test_keys();
  test_threads_share_rules();
  test_long_link_under_many_rules();
  test_each_allocation_may_fail();
  test_freeing_with_a_heap();
}
