// Sliding a span that has many keys below it and above it takes about as long as doing so by hand.

import pomap { Entry }
import ./support/spans { Span, map_of, points, time_move }

data Wrong { what: Text }
data TooSlow { is_upside_down: Bool }

fn keys_of(entries: [Entry<Span, Int>]) -> Set<Span> {
  Set.of(entries.map(entry => copy entry.key))
}

fn main() {
  (old_key, new_key) = (Span { start: 0, end: 10_001 }, Span { start: 1, end: 10_002 })
  wider = List.filled_by(1000, i => Span { start: 0, end: 10_002 + i })
  keys = [old_key] + points(10_000) + copy wider
  for is_upside_down in [false, true] {
    var map = map_of(keys, is_upside_down)
    map.put(old_key, 7)
    times = time_move(map, old_key, new_key)
    Console.print("the move takes {times.move}, and a removal and a put {times.by_hand}")
    if times.move > times.by_hand * 3 { fail TooSlow { is_upside_down } }

    if map.move(old_key, new_key) is not :moved or map.get(new_key) != 7 or map.size() != 11_001 {
      fail Wrong { what: "the entries" }
    }

    (above, below) = (keys_of(map.closest_above(new_key)), keys_of(map.closest_below(new_key)))
    (outer, inner) = if is_upside_down { (below, above) } else { (above, below) }
    if outer != Set.of(wider[..1]) or inner != Set.of(points(10_000)) {
      fail Wrong { what: "the links" }
    }
  }
}
