// Maps of spans, for the scripts that time moves. A span is below those that contain it.

import pomap { PoMap, Relation }
import ./shapes { relation_of }
import ./timing { shortest_times, time_on_copy }

pub data Span { start: Int, end: Int }
pub type Spans = PoMap<Span, Int>

fn is_within(inner: Span, outer: Span) -> Bool {
  outer.start <= inner.start and inner.end <= outer.end
}

fn compare(a: Span, b: Span, is_upside_down: Bool) -> Relation {
  relation_of(is_within(a, b), is_within(b, a), is_upside_down)
}

pub fn points(count: Size) -> List<Span> {
  List.filled_by(count, i => Span { start: i + 1, end: i + 1 })
}

pub fn map_of(spans: [Span], is_upside_down: Bool) -> Spans {
  var map = Spans.new(compare(_, _, is_upside_down))
  for span in spans { map.put(span, 0) }
  map
}

// How long a move takes, and a removal and a put in the slower of their two orders.
pub data Times { move: Duration, by_hand: Duration }

type Way = move | remove_first | put_first

fn Way.run(self, edit map: Spans, old_key: Span, new_key: Span) {
  match self {
    :move => _ = map.move(old_key, new_key)
    :remove_first => {
      map.remove(old_key)
      map.put(new_key, 0)
    }
    :put_first => {
      map.put(new_key, 0)
      map.remove(old_key)
    }
  }
}

pub fn time_move(map: Spans, old_key: Span, new_key: Span) -> Times {
  times = shortest_times(5, Way.all, way => {
    time_on_copy(map, (edit changed) => way.run(edit changed, old_key, new_key))
  })

  Times {
    move: times[Int(Way.move)],
    by_hand: max(times[Int(Way.remove_first)], times[Int(Way.put_first)]),
  }
}
