#!/bin/sh
# Has a real browser measure every character of the usual font and of a wide one, against the room
# that's left for it. Each becomes a service's code, whose badge is as wide as that room and 4 more.
# It runs in an empty folder.
set -eu
. "$(dirname "$0")/browser.sh"

[ -n "$(fc-list 'DejaVu Sans')" ] || skip "DejaVu Sans isn't installed"

printf 'station A a | a\nstation B b | b\ntrack A B\n' > stations
{ fc-list -f '%{charset}\n' 'DejaVu Sans'; fc-list -f '%{charset}\n' 'Liberation Sans'; } |
  LC_ALL=C awk '
    function hex(digits,  n, at) {
      for (at = 1; at <= length(digits); at++) n = n * 16 + index("123456789abcdef", substr(digits, at, 1))
      return n + 0
    }
    function utf8(n,  tail, lead) {
      if (n < 128) return sprintf("%c", n)
      for (lead = 64; n >= lead; lead /= 2) { tail = sprintf("%c", 128 + n % 64) tail; n = int(n / 64) }
      return sprintf("%c", 256 - 2 * lead + n) tail
    }
    function is_space(n) { return sprintf("%04x", n) ~ /^(00[2a]0|1680|200[0-9a]|202f|205f|3000)$/ }
    # The other invisible characters, of those that these fonts have.
    function is_unseen(n) {
      return sprintf("%04x", n) ~ /^(00ad|034f|200[b-f]|202[a-e]|206.|fe0.|feff)$/
    }
    { for (i = 1; i <= NF; i++) { last = split($i, ends, "-"); for (n = hex(ends[1]); n <= hex(ends[last]); n++) chars[n] } }
    END {
      for (key in chars) {
        n = key + 0
        # A code has no space, control character or line separator.
        if (is_space(n) || n < 32 || (n >= 127 && n < 160) || n == 8232 || n == 8233) continue
        four = utf8(n) utf8(n) utf8(n) utf8(n)
        # A code needs something that can be seen, and W has almost no room to spare in the wide font.
        code = four four (is_unseen(n) ? "W" : "")
        # Codes that read alike, such as those of K and the Kelvin sign, need separate railways.
        file = is_unseen(n) ? "services-unseen-" n : "services-" int(n / 64)
        print "service " code " a | b\nstops A B" >> file
        close(file)
      }
    }'

{
  echo '<!doctype html><meta charset="utf-8"><div hidden>'
  for services in services-*; do
    cat stations "$services" > railway
    "$PROGRAM" railway --station A
  done | grep -E 'class="(badge|code)"' | sed -e '1i<svg>' -e '$a</svg>'
  cat <<'END'
</div><script>
const pen = document.createElement("canvas").getContext("2d"), rooms = new Map(), faults = new Set();
for (const code of document.querySelectorAll(".code")) {
  rooms.set(code.textContent, code.previousElementSibling.getAttribute("width") - 4);
}

// Small text is rounded to whole pixels, so this measures it at ten times the badge's size. A fault
// is named by its code's second character, since the first may be a mark of direction.
for (const family of ["DejaVu Sans", "Liberation Sans"]) {
  for (const weight of ["normal", "bold"]) {
    pen.font = `${weight} 120px "${family}"`;
    for (const [code, room] of rooms) {
      if (pen.measureText(code).width / 10 > room) faults.add([...code][1].codePointAt(0).toString(16));
    }
  }
}

document.body.textContent = `${rooms.size} characters, too wide: [${[...faults].sort().join(" ")}]`;
</script>
END
} > page.html

expect_page_says page.html "$(cat services-* | grep -ac '^service') characters, too wide: []"
