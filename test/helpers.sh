# What the scripts in this folder share. Each reads this first, from the package's folder.
set -eu

# Names the check that follows. The script stops at the first command that fails, and gives this name.
check() { current_check=$1; }

finish() {
  if [ $? != 0 ]; then printf 'FAILED: %s\n' "$current_check" >&2; fi
  rm -rf "$work"
}

# Runs a command, which has to exit with the given status. What it prints goes to `out` and `errors`.
exits_with() {
  expected_status=$1 status=0
  shift
  "$@" >out 2>errors || status=$?
  if [ "$status" = "$expected_status" ]; then return 0; fi
  head -c 2000 errors >&2
  echo "'$*' exited with $status, and not $expected_status" >&2
  return 1
}

# Builds the library and the named programs in hosts/c, and moves to the folder that has them.
build_and_enter() {
  check 'the library and the C programs build'
  work=$(mktemp -d)
  trap finish EXIT
  stet build --lib c links.stet -o "$work"
  for program; do
    cc -O2 -Wall -Wextra -Werror -iquote "$work" "hosts/c/$program.c" "$work/liblinks.a" -pthread -o "$work/$program"
  done
  cd "$work"
}

write_shop_rules() {
  cat >shop.rules <<'END'
# every site
drop utm_* fbclid

site example.com WWW.Example.com
  secure
  index index.html default.aspx
  session jsessionid
  drop %73id
  sort
END
}
