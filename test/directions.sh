#!/bin/sh
# Has a real browser say in which order it sets the characters of a poster's texts. Each has to come
# out as it does in a web page that marks it with <bdi>. It runs in an empty folder.
set -eu
. "$(dirname "$0")/browser.sh"

# The names are all the ways to put three of these words together.
words='תל محطة T2 Ab 3 - (א) !'
for a in $words; do for b in $words; do for c in $words; do echo "$a $b $c"; done; done; done > names

# Each name is a service's, and a station's where travelers change for the one that X skips before it.
{
  echo 'station A חיפה - ת.א. | محطة T2 الشمالية'
  awk '{
    print "station K" NR " k | k\nstation S" NR " " $0 " | " $0
    print "track " (NR == 1 ? "A" : "S" (NR - 1)) " K" NR " S" NR
    print "service L" NR " " $0 " | " $0 "\nstops S" NR " K" NR
    stops = stops " S" NR
  } END { print "service X x | x\nstops A" stops }' names
} > railway

# A name mustn't turn the phrase around it, or be turned by it.
cat > phrases <<'END'
החליפו ב{station}. | Change at {station} 2
{station}: بدل هنا! | {station}: change here
END

{
  echo '<!doctype html><meta charset="utf-8">'
  while read -r phrase; do
    { cat railway; echo "phrase change-at $phrase"; } > worded
    "$PROGRAM" worded --station A
  done < phrases

  {
    sed -n 's/^station A //p' railway | tr '|' '\n'
    cat names
    tr '|' '\n' < phrases | while read -r phrase; do
      sed "s|.*|${phrase%%'{station}'*}<bdi>&</bdi>${phrase##*'{station}'}|" names
    done
  } | sed 's|.*|<p><bdi>&</bdi></p>|'

  cat <<'END'
<script>
const unseen = /[\s\p{Cf}]/gu, plain = element => element.textContent.replace(unseen, "");

// Numbers the characters that leave ink, and lists those numbers from left to right.
function order(element, box) {
  const walker = document.createTreeWalker(element, NodeFilter.SHOW_TEXT), spots = [];
  while (walker.nextNode()) {
    [...walker.currentNode.data].forEach((char, at) => {
      if (char.match(unseen)) return;
      const { x, width } = box(walker.currentNode, at);
      spots.push({ number: spots.length, middle: x + width / 2 });
    });
  }

  return spots.sort((a, b) => a.middle - b.middle).map(spot => spot.number).join();
}

function pageBox(node, at) {
  const range = new Range();
  range.setStart(node, at);
  range.setEnd(node, at + 1);
  return range.getBoundingClientRect();
}

const expected = new Map([...document.querySelectorAll("p")].map(p => [plain(p), order(p, pageBox)]));
const texts = [...document.querySelectorAll("text")].filter(text => expected.has(plain(text)));
const faults = texts.filter(text =>
  order(text, (_, at) => text.getExtentOfChar(at)) != expected.get(plain(text)));

const missing = expected.size - new Set(texts.map(plain)).size;
document.body.textContent =
  `${missing} missing, ${faults.length} out of order: ${faults.slice(0, 5).map(text => text.textContent).join("; ")}`;
</script>
END
} > page.html

expect_page_says page.html '>0 missing, 0 out of order'
