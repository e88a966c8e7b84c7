#!/bin/sh
# Has a real browser measure every text on some awkward posters, in the usual font and in a wide one.
# No text may touch another, cross a lane or leave the page, each line of a title has to end at the
# right margin, and the paper has to be shown at the file's width. It runs in an empty folder.
set -eu
. "$(dirname "$0")/browser.sh"

cat > railway <<'END'
station A Llanfairpwllgwyngyllgogerychwyrndrobwllllantysiliogogogoch | WWW MMM www mmm
station B ЩУКИНО ШОССЕ ЖУЖЖАЩЕЕ | Шишкин лес
station C תל אביב (מרכז) | تل أبيب المركز
station D Đông Hưng Ửng Ợ | <East> & "West"
station E 京都 🚄 서울역 | Θεσσαλονίκη
station F HOOGHOUDT QUAY NORD | ᖃᙵᖏᙱᖐ
station G i | illicit little frill, trill - (lift)
track A B C D
track B E
track B F G
service RE70 Ωμέγα | Omega
  stops A D
service S1 Один | One
  stops D C B E
service W Mmmm | Wwww
  stops A B F G
END

# A name with each of Unicode's other spaces, which characters.sh can't put in a code.
spaces=$(
  printf '\302\240\341\232\200\342\200\257\342\201\237\343\200\200'
  for last in 00 01 02 03 04 05 06 07 10 11 12; do printf "\342\200\\2$last"; done
)
echo "station K W$spaces$spaces$spaces${spaces}W | k" >> railway

"$PROGRAM" railway --out posters

# The list has notes with up to three changes.
cat railway - > longer <<'END'
station H Ħal Għaxaq WWW | مطار
station J Щ | j
track E H J
service MW Mm | Ww
  stops E H
service Ω Oo | Oo
  stops H J
phrase other-stations ДРУГИЕ СТАНЦИИ ЖЕЛЕЗНОЙ ДОРОГИ | WWW MMM www mmm
END

"$PROGRAM" longer --changes 3 --out lists

# All of these are scaled down at the first width, some at the second and none at the third.
for width in 400 1000 3000; do "$PROGRAM" longer --changes 3 --width $width --out "width$width"; done

# The room that's left for these titles is far more than they take. No train leaves C.
cat > titled <<'END'
phrase title القطارات المغادرة من هذه المحطة | Поїзди з цієї станції
phrase no-trains 京都発の列車はありません | אין רכבות מכאן (T2)
station A فاس | Fes
station B مكناس | Meknes
station C Рабат | Rabat
track A B C
service L محلي | Local
  stops A B
END

"$PROGRAM" titled --out titles
for width in 400 1200; do "$PROGRAM" titled --width $width --out "titles$width"; done

{
  echo '<!doctype html><meta charset="utf-8"><style>.wide text { font-family: "DejaVu Sans" }</style>'
  cat posters/*.svg lists/*.svg width*/*.svg titles*/*.svg
  echo '<div class="wide">'
  cat posters/*.svg lists/*.svg width*/*.svg titles*/*.svg
  cat <<'END'
</div><script>
const touch = (a, b) =>
  a.x < b.x + b.width && b.x < a.x + a.width && a.y < b.y + b.height && b.y < a.y + a.height;
const holds = (a, b) =>
  a.x <= b.x && b.x + b.width <= a.x + a.width && a.y <= b.y && b.y + b.height <= a.y + a.height;

// The measured width, with the font size as the height. A measured height includes line spacing.
function box(text) {
  const { x, width } = text.getBBox(), size = Number(text.getAttribute("font-size"));
  return { x, width, y: Number(text.getAttribute("y")) - 0.8 * size, height: size };
}

// Where a text's rightmost character ends. Its box would be rounded out to the screen's pixels.
function rightEnd(text) {
  const extents = Array.from({ length: text.getNumberOfChars() }, (_, at) => text.getExtentOfChar(at));
  return Math.max(...extents.map(({ x, width }) => x + width));
}

function lanePoints(svg) {
  return [...svg.querySelectorAll(".lane")].flatMap(lane =>
    Array.from({ length: lane.getTotalLength() / 4 }, (_, step) => {
      const { x, y } = lane.getPointAtLength(step * 4);
      return { x: x - 4, y: y - 4, width: 8, height: 8 };
    }));
}

const faults = [], posters = document.querySelectorAll("svg");
for (const svg of posters) {
  const shown = svg.querySelector(".paper").getBoundingClientRect().width;
  if (Math.abs(shown - svg.getAttribute("width")) > 0.01) faults.push(`${shown} wide`);

  const page = svg.viewBox.baseVal;
  for (const title of svg.querySelectorAll(".title")) {
    const gap = page.x + page.width - rightEnd(title);
    if (Math.abs(gap - 48) > 0.01) faults.push(`${title.textContent} ends ${gap} from the edge`);
  }

  const texts = [...svg.querySelectorAll("text")], boxes = texts.map(box), lanes = lanePoints(svg);
  texts.forEach((text, at) => {
    const isCode = text.classList.contains("code");
    const room = isCode ? text.previousElementSibling.getBBox() : page;
    const obstacles = boxes.slice(0, at).concat(isCode ? [] : lanes);
    if (!holds(room, boxes[at]) || obstacles.some(other => touch(other, boxes[at]))) {
      faults.push(text.textContent);
    }
  });
}

document.body.textContent = `${posters.length} posters, ${faults.length} faults ${faults.join("; ")}`;
</script>
END
} > page.html

expect_page_says page.html '114 posters, 0 faults'
