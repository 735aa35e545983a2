// Maps of spans, for the scripts that time moves. A span is below those that contain it.

import pomap { PoMap, Relation }

pub data Span { start: Int, end: Int }
pub type Spans = PoMap<Span, Int>

fn is_within(inner: Span, outer: Span) -> Bool {
  outer.start <= inner.start and inner.end <= outer.end
}

fn compare(a: Span, b: Span, is_upside_down: Bool) -> Relation {
  (lower, upper) = if is_upside_down { (b, a) } else { (a, b) }
  Relation.of(is_within(lower, upper), is_within(upper, lower))
}

pub fn points(count: Size) -> List<Span> {
  List.filled_by(count, i => Span { start: i + 1, end: i + 1 })
}

pub fn map_of(spans: [Span], is_upside_down: Bool) -> Spans {
  var map = Spans.new(compare(_, _, is_upside_down))
  for span in spans { map.put(span, 0) }
  map
}

// How long a move takes, and a removal and a put in the slower of their two orders.
pub data Times { move: Duration, by_hand: Duration }

type Way = move | remove_first | put_first

pub fn time_move(map: Spans, old_key: Span, new_key: Span) -> Times {
  // The shortest of several times is the one that other programs disturbed least.
  var times = [1h; 3]
  for _ in 0..5 {
    for at, way in Way.all {
      var changed = copy map
      start = Clock.monotonic()
      match way {
        :move => _ = changed.move(old_key, new_key)
        :remove_first => {
          changed.remove(old_key)
          changed.put(new_key, 0)
        }
        :put_first => {
          changed.put(new_key, 0)
          changed.remove(old_key)
        }
      }

      times[at] = min(times[at], Clock.monotonic() - start)
    }
  }

  [move, remove_first, put_first] = times
  Times { move, by_hand: max(remove_first, put_first) }
}
