// Whatever is around a key's old place and its new one, a move takes no more than a few times as
// long as a removal and a put. The shapes are drawn at random.

import random
import ./support/spans { Span, map_of, points, time_move }

data TooSlow { slow_count: Int }

// A span that's grown or shrunk a little at each end.
fn draw_near(edit rng: random.Rng, span: Span) -> Span {
  Span { start: span.start + rng.below(5) - 2, end: span.end + rng.below(5) - 2 }
}

// A span, the points inside it, a few spans that are nearly the same, and up to two chains of wider
// ones. One chain grows at its start, and the other at its end.
fn draw_keys(edit rng: random.Rng, hub: Span) -> List<Span> {
  var keys = [hub] + points(Size(hub.end - 1))
  for _ in 0..rng.below(3) { keys.push(draw_near(edit rng, hub)) }
  for i in 1..=rng.below(2) * 500 { keys.push(Span { ..hub, start: hub.start - i }) }
  for i in 1..=rng.below(2) * 500 { keys.push(Span { ..hub, end: hub.end + i }) }
  keys
}

fn main() {
  var rng = random.new(1), slow_count = 0
  for shape in 0..24 {
    hub = Span { start: 0, end: 1000 + rng.below(1000) }
    map = map_of(draw_keys(edit rng, hub), is_upside_down: shape % 2 == 1)
    for _ in 0..6 {
      new_key = draw_near(edit rng, hub)
      times = time_move(map, hub, new_key)
      if times.move > times.by_hand * 3 {
        Console.print("in shape {shape}, moving {hub} to {new_key} takes {times}")
        slow_count += 1
      }
    }
  }

  if slow_count > 0 { fail TooSlow { slow_count } }
}
