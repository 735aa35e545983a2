// Puts a call's keys to the searches, and turns the nodes that they find into entries.

part of pomap

fn PoMap.find(self, key: K) -> Size? {
  claim every points: List<Point> {
    every query: Point {
      if @is_lawful(points, key, query) { is_match(points, query, result) }
    }
  }

  search.find(@diagram, node => @relation_of(node, key))
}

fn PoMap.closest(self, key: K, side: Direction, bounds: Bounds) -> List<Entry<K, V>> {
  from self
  claim @are_closest(result, key, side, bounds)

  @entries_at(@closest_nodes(key, side, bounds))
}

fn PoMap.closest_nodes(self, key: K, side: Direction, bounds: Bounds) -> List<Size> {
  claim every points: List<Point> {
    every query: Point {
      if @is_lawful(points, key, query) { is_answer(points, query, side, bounds, result) }
    }
  }

  search.closest(@diagram, side, bounds, node => @relation_of(node, key))
}

fn PoMap.linked_to(self, key: K, side: Direction) -> List<Entry<K, V>>? {
  from self
  claim @are_linked_to(result, key, side)

  node = try @find(key)
  proof search.links_are_closest(@diagram, side, node)
  @entries_at(@diagram.neighbors(node, side))
}

fn PoMap.ends(self, side: Direction) -> List<Entry<K, V>> {
  claim @are_ends(result, side)

  nodes = @diagram.ends(side).keys()
  proof search.ends_are_exact(@diagram, side, nodes)
  @entries_at(nodes)
}

fn PoMap.nodes_between(self, low: K, high: K, bounds: Bounds) -> List<Size> {
  claim every points: List<Point> {
    every low_point: Point {
      every high_point: Point {
        if @is_lawful_between(points, low, low_point, high, high_point) {
          search.are_between(points, low_point, high_point, bounds, result)
        }
      }
    }
  }

  match @compare(low, high) {
    :below => search.between(
      @diagram,
      bounds,
      node => @relation_of(node, low),
      node => @relation_of(node, high),
    )
    :equal => if bounds is :inclusive and @find(low) is some(node) { [node] } else { [] }
    :above | :incomparable => []
  }
}

fn PoMap.relation_of(self, node: Size, key: K) -> Relation { @compare(@items[node].key, key) }

fn PoMap.entry(self, node: Size) -> Entry<K, V> {
  Entry { key: @items[node].key, value: @items[node].value }
}

fn PoMap.entries_at(self, nodes: [Size]) -> List<Entry<K, V>> {
  from self
  claim @are_entries_at(result, nodes)

  nodes.map(node => @entry(node))
}
