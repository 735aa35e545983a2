// This file is only here for the proofs, which cover the comparisons that the package itself
// stores in a map. A table can stand for any comparison of finitely many keys.

import ./pomap { PoMap, Relation }

pub type Table = Map<(Int, Int), Relation>

fn look_up(first: Int, second: Int, table: Table) -> Relation {
  table.get((first, second)) else :incomparable
}

pub fn map_ordered_by(table: Table) -> PoMap<Int, Int> { PoMap.new(look_up(_, _, table)) }
