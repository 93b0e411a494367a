#!/bin/sh
# Gives the small caller large inputs. Each takes well under a second, unless some step has become
# quadratic.
. test/helpers.sh
build_and_enter resolve

repeat() { yes "$1" | head -n 1000000 | tr -d '\n'; }

check 'links of several megabytes are resolved quickly'
{
  repeat a/; repeat ../; echo b
  repeat ../; echo b
  repeat a/; echo b
  repeat %2f%41; echo
  printf //; repeat A.; printf :; repeat 0; echo 80
  printf //g; repeat .%2e; echo
  printf '#'; repeat %%4; echo
} >long
{
  printf 'http://h/b\tb\n'
  printf 'http://h/b\tb\n'
  printf http://h/; repeat a/; printf 'b\t'; repeat a/; echo b
  printf http://h/; repeat %2FA; printf '\t'; repeat %2FA; echo
  name=$(repeat a.); printf 'http://%s/\t//%s/\n' "${name%.}" "${name%.}"
  printf 'http://g/\t//g/\n'
  printf 'http://h/\t#'; repeat %25%254; echo
} >expected
exits_with 0 timeout 30 ./resolve http://h/ <long
cmp expected out

check 'hosts of several megabytes that end in a number are refused quickly'
{
  printf //; repeat 1234; echo
  printf //0x; repeat F%66; echo
  printf //; repeat 127.; echo
} >long
exits_with 1 timeout 30 ./resolve http://h/ <long
printf "line %s: the host ends in a number but isn't a plain IPv4 address\n" 1 2 3 | diff - errors

check 'a million parameters in falling order are sorted quickly'
write_shop_rules
{ printf '?'; seq -f 'p%07.0f=1' 1000000 -1 1 | paste -sd '&' -; } >long
{ printf 'https://example.com/?'; seq -f 'p%07.0f=1' 1 1000000 | paste -sd '&' -; } >expected
exits_with 0 timeout 10 ./resolve http://example.com/ shop.rules <long
cut -f 3 out | cmp expected -

check '200,000 links over 20,000 sections get their keys quickly'
seq 20000 | sed 's/.*/site h&.example www.h&.example\nsecure\nindex i&.html\ndrop s& utm_*\nsort/' >many.rules
for round in $(seq 10); do seq 20000; done >numbers
sed 's|.*|http://www.h&.example/a/i&.html?z=1\&s&=2\&utm_id=3\&s0=4|' numbers >links
sed 's|.*|https://h&.example/a/?s0=4\&z=1|' numbers >expected
exits_with 0 timeout 10 ./resolve http://h/ many.rules <links
cut -f 3 out | cmp expected -
