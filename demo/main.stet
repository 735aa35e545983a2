// A recipe site keeps the results of popular searches. To answer a new search, it starts from the
// closest broader ones that it has kept, and not from all of its recipes.

import pomap { Entry, PoMap, Relation }

// A search is the tags that a recipe must have. With more tags it's narrower, so it's below.
type Search = List<Text>

fn compare_searches(a: Search, b: Search) -> Relation {
  Relation.of(is_at_most: b.all(tag => a.has(tag)), is_at_least: a.all(tag => b.has(tag)))
}

fn show(title: Str, entries: [Entry<Search, Int>]) {
  parts = entries.map(entry => "[{entry.key.join(" ")}] ({entry.value})")
  Console.print("{title}: {parts.sorted().join(", ")}")
}

fn main() {
  // Each value is the number of recipes that the search found.
  var kept = PoMap<Search, Int>.new(compare_searches)
  kept.put(["vegan", "soup"], 40)
  kept.put([], 9000)
  kept.put(["quick", "vegan", "soup", "spicy"], 3)
  kept.put(["quick"], 2100)
  kept.put(["vegan"], 800)
  kept.put(["soup"], 350)

  wanted: Search = ["quick", "vegan", "soup"]
  show("Start from one of", kept.closest_at_or_above(wanted))
  show("Already known to match", kept.closest_below(wanted))
  show("Between it and all recipes", kept.between(wanted, []))

  // The order of the tags doesn't matter, since the comparison says which keys are equal.
  kept.remove(["soup", "vegan"])
  show("Without vegan soup, start from", kept.closest_at_or_above(wanted))
}
