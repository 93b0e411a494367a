#!/bin/sh
# Runs the C tests, and checks what the small caller prints. Its large inputs are in sizes.sh.
. test/helpers.sh
build_and_enter test_links resolve

check 'the C tests pass'
exits_with 0 timeout 30 ./test_links

check 'a bad link is reported, and the ones after it are still resolved'
printf '%s\n' 'HTTP://Example.com:80/docs/./b.html#top' '100%' '' '../%7eann/a b' 'b.html#100%' |
  exits_with 1 ./resolve http://example.com/docs/a.html
printf '%s\t%s\n' \
  http://example.com/docs/b.html 'b.html#top' \
  http://example.com/docs/a.html '' \
  'http://example.com/~ann/a%20b' '/~ann/a%20b' \
  http://example.com/docs/b.html 'b.html#100%25' | diff - out
echo "line 2: a % isn't followed by two hex digits" | diff - errors

check 'a line may end in CRLF or in nothing, and a zero byte in one is refused'
printf 'a\r\nb\0c\r\nd' | exits_with 1 ./resolve http://h/d/
printf 'http://h/d/%s\t%s\n' a a d d | diff - out
echo "line 2: there's a control character, or a character that can't be in that part" | diff - errors

for arguments in '' 'http://h/ /dev/null extra'; do
  check "the usage is shown for the arguments '$arguments'"
  exits_with 2 ./resolve $arguments </dev/null
  diff /dev/null out
  echo 'usage: resolve PAGE [RULES] < LINKS' | diff - errors
done

check 'a page with no scheme is refused'
exits_with 2 ./resolve example.com </dev/null
echo 'page: the address has no scheme' | diff - errors

# On a page of any scheme, a link of any shape gets a row just if its target has a web scheme, or
# both are files. The other schemes include some that only resemble those.
web='http https ws wss ftp'
schemes="$web file mailto localhost data h htt httpx shttp https+x w wsss ftps sftp fil files"
for page in $schemes; do
  {
    for link in '' '#f' '?q' b /b //g/b; do echo "$page $link"; done
    for scheme in $schemes; do
      echo "$scheme $scheme://g/b"
      echo "$scheme $(echo "$scheme" | tr a-z A-Z)://ann@127.0.0.1:8080"
      case " $web " in *" $scheme "*) ;; *) echo "$scheme $scheme:8080/admin" ;; esac
    done
  } >cases

  allowed=$web
  if [ "$page" = file ]; then allowed="$web file"; fi
  pattern="^($(echo "$allowed" | tr ' ' '|')) "
  for rules in '' /dev/null; do
    check "only pages to fetch get a row, with the page's scheme $page and the rules ${rules:-left out}"
    cut -d ' ' -f 2 cases | exits_with 0 ./resolve "$page://h/d/a" $rules
    grep -E "$pattern" cases | cut -d ' ' -f 1 >expected
    cut -d : -f 1 out | diff expected -
    grep -Env "$pattern" cases | sed 's/:.*/: not a page to fetch/; s/^/line /' | diff - errors
  done
done

check "a link that isn't to a page gets no row, and doesn't change the exit status"
printf '%s\n' mailto:ann@127.0.0.1:8080 a localhost:8080/admin file:///docs/b |
  exits_with 0 ./resolve http://h/d/
printf 'http://h/d/a\ta\n' | diff - out
printf 'line %s: not a page to fetch\n' 1 3 4 | diff - errors

check 'a file may lead to a file'
echo b | exits_with 0 ./resolve file:///docs/a
printf 'file:///docs/b\tb\n' | diff - out

check "a refused link still fails the run, with a later one that isn't to a page"
printf '%s\n' //127.1/ mailto:ann@h | exits_with 1 ./resolve http://h/
diff /dev/null out
printf '%s\n' \
  "line 1: the host ends in a number but isn't a plain IPv4 address" \
  'line 2: not a page to fetch' | diff - errors

mark=$(printf '\357\273\277')
answer() { printf '%s%b' "$1" "$2" | ./resolve http://h/d/ 2>&1 || echo "status $?"; }
for link in '' a ' a' https://g/a //g /a ../a '?q' '#f' mailto:ann@h 100% //127.1 '\0357\0273'; do
  for rest in '' '\n' '\r\nb\n'; do
    check "a byte order mark before '$link$rest' changes no row, message or status"
    answer '' "$link$rest" >expected
    answer "$mark" "$link$rest" | diff expected -
  done
done

check 'only one byte order mark is ignored, and only at the very start'
printf '%s\n' "${mark}a" "${mark}a" | exits_with 0 ./resolve http://h/d/
printf 'http://h/d/%s\t%s\n' a a %EF%BB%BFa %EF%BB%BFa | diff - out
echo "$mark${mark}a" | exits_with 0 ./resolve http://h/d/
printf 'http://h/d/%s\t%s\n' %EF%BB%BFa %EF%BB%BFa | diff - out

write_shop_rules
follow() { echo 'index.html?sid=1#top' | ./resolve http://www.example.com/shop/a.html "$@"; }
columns=$(printf '%s\t%s' 'http://www.example.com/shop/index.html?sid=1' 'index.html?sid=1#top')

check "with a file of rules, a link's key is a third column"
exits_with 0 follow shop.rules
printf '%s\t%s\n' "$columns" https://example.com/shop/ | diff - out

check 'with an empty file of rules, the key is the page'
exits_with 0 follow /dev/null
printf '%s\t%s\n' "$columns" 'http://www.example.com/shop/index.html?sid=1' | diff - out

check 'with no file of rules, there is no third column'
exits_with 0 follow
printf '%s\n' "$columns" | diff - out

check 'a file of rules may have a byte order mark and CRLF'
printf '%sdrop a\r\nsort\r\n' "$mark" >marked.rules
echo '?c=1&a=2&b=3' | exits_with 0 ./resolve http://h/d/ marked.rules
printf '%s\t%s\t%s\n' 'http://h/d/?c=1&a=2&b=3' '?c=1&a=2&b=3' 'http://h/d/?b=3&c=1' | diff - out

expect_stop() {
  check "no link is printed if the rules in $1 are refused or unreadable"
  exits_with 2 follow "$1"
  diff /dev/null out
  echo "$1: $2" | diff - errors
}
printf 'site [::1]\n\nsite [0::1]\nbogus\n' >bad.rules
expect_stop bad.rules "line 3 isn't a valid rule"
printf 'sort\nsecure\0\n' >zero.rules
expect_stop zero.rules "line 2 isn't a valid rule"
expect_stop missing.rules "can't read the rules: No such file or directory"
expect_stop . "can't read the rules: Is a directory"

check 'if both the page and the rules are bad, only the page is reported'
echo bogus >bogus.rules
echo a | exits_with 2 ./resolve http://127.1/ bogus.rules
diff /dev/null out
echo "page: the host ends in a number but isn't a plain IPv4 address" | diff - errors
