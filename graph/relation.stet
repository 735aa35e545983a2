// How one key relates to another.

pub type Relation = below | above | equal | incomparable

// Makes a Relation from two tests of whether one key is within the other, such as subset tests.
pub table Relation.of(is_at_most: Bool, is_at_least: Bool) -> Relation {
  true  | true  => :equal
  true  | false => :below
  false | true  => :above
  false | false => :incomparable
}
