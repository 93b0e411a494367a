#!/bin/sh
# Builds the library for C, and runs the C tests and the sample caller. It runs in the package's folder.
set -eu

work=$(mktemp -d)
trap 'rm -rf "$work"' EXIT

stet build --lib c links.stet -o "$work"
for program in test_links resolve; do
  cc -O2 -Wall -Wextra -Werror -iquote "$work" "hosts/c/$program.c" "$work/liblinks.a" -pthread -o "$work/$program"
done
cd "$work"

timeout 30 ./test_links

# A bad link is reported, and the ones after it are still resolved.
status=0
printf '%s\n' 'HTTP://Example.com:80/docs/./b.html#top' '100%' '' '../%7eann/a b' 'b.html#100%' |
  ./resolve http://example.com/docs/a.html >out 2>errors || status=$?
test "$status" = 1
printf '%s\t%s\n' \
  http://example.com/docs/b.html 'b.html#top' \
  http://example.com/docs/a.html '' \
  'http://example.com/~ann/a%20b' '/~ann/a%20b' \
  http://example.com/docs/b.html 'b.html#100%25' | diff - out
echo "line 2: a % isn't followed by two hex digits" | diff - errors

status=0
./resolve example.com </dev/null 2>errors || status=$?
test "$status" = 2
echo 'page: the address has no scheme' | diff - errors

# Links of several megabytes take well under a second, unless some step has become quadratic.
repeat() { yes "$1" | head -n 1000000 | tr -d '\n'; }
{
  repeat a/; repeat ../; echo b
  repeat ../; echo b
  repeat a/; echo b
  repeat %2f%41; echo
  printf //; repeat A.; printf :; repeat 0; echo 80
  printf '#'; repeat %%4; echo
} >long
{
  printf 'http://h/b\tb\n'
  printf 'http://h/b\tb\n'
  printf http://h/; repeat a/; printf 'b\t'; repeat a/; echo b
  printf http://h/; repeat %2FA; printf '\t'; repeat %2FA; echo
  printf http://; repeat a.; printf '/\t//'; repeat a.; echo /
  printf 'http://h/\t#'; repeat %25%254; echo
} >expected
timeout 30 ./resolve http://h/ <long >out
cmp expected out
