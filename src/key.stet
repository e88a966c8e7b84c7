// The key at the foot of a poster, which names its services and explains its symbols.
import markup
import ./layout { Point }
import ./network { Names, Network, ServiceId }
import ./style { Badge, NameStyle, is_true_badge, soft_ink }
import ./svg { Font }

const row_height = 44
const symbol_room = 30
const words_gap = 10
const entry_gap = 20

const entry_style = NameStyle {
  first: Font { size: 13, is_bold: true },
  second: Font { size: 13 },
  spacing: 16,
}

type Symbol = service(Badge) | stop | pass | change

data Entry { symbol: Symbol, words: Names }

// The entries are set in a grid, where each group starts a new row.
pub type Key { groups: List<List<Entry>>, symbol_width: Int, pub readonly column_width: Int }

// Whether the key has a service's badge, with that service's names beside it.
pub spec fn explains(key: Key, railway: Network, id: ServiceId) -> Bool {
  service = railway.services.get(Int(id)) else return false
  named = key.groups.first() else return false
  any entry in named {
    entry.symbol is :service(badge)
      and badge.service == id
      and is_true_badge(badge, railway)
      and entry.words == service.names
  }
}

pub fn Key.new(railway: Network, services: [ServiceId], has_changes: Bool) -> Key {
  claim every id: ServiceId { explains(result, railway, id) == services.has(id) }

  named = services.map(id => Entry {
    symbol: :service(Badge(railway, id)),
    words: railway.services[id].names,
  })

  var symbols = List<Entry>()
  if not services.is_empty() {
    symbols.push(Entry { symbol: :stop, words: railway.phrases.say(:stops) })
    symbols.push(Entry { symbol: :pass, words: railway.phrases.say(:passes) })
  }

  if has_changes {
    symbols.push(Entry { symbol: :change, words: railway.phrases.say(:change_here) })
  }

  var symbol_width = symbol_room, words_width = 0
  for entry in named + symbols {
    if entry.symbol is :service(badge) { symbol_width = max(symbol_width, badge.width()) }
    words_width = max(words_width, entry_style.room_for(entry.words))
  }

  Key {
    groups: [named, symbols],
    symbol_width,
    column_width: symbol_width + words_gap + words_width + entry_gap,
  }
}

pub fn Key.height(self, width: Int) -> Int {
  @groups.sum(group => group.size.ceil_div(width / @column_width)) * row_height
}

pub fn Key.draw(self, corner: Point, width: Int) -> Html {
  require width >= @column_width

  var parts = List<Html>(), y = corner.y + row_height / 2
  for group in @groups {
    for row in group.chunks(width / @column_width) {
      for column, entry in row {
        at = Point { x: corner.x + column * @column_width, y }
        parts.push(entry.symbol.draw(at.moved(@symbol_width / 2, 0)))
        parts.push(entry_style.write("key", entry.words, at.moved(@symbol_width + words_gap, 0)))
      }

      y += row_height
    }
  }

  Html.join(parts)
}

fn Symbol.draw(self, center: Point) -> Html {
  line = svg.downward_line("sample", center.moved(0, -16), [], center.y + 16, soft_ink)
  dot = svg.ring("sample", center, soft_ink)
  match self {
    :service(badge) => badge.draw(center)
    :stop => "{line}{dot}"
    :pass => line
    :change => "{style.halo(center)}{line}{dot}"
  }
}
