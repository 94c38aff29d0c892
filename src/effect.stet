// What a move does to the board, in the terms that claims use.
import ./grid { are_distinct }
import ./places { Place }
import ./setup { Tag }

pub spec data Effect { from: Place, to: Place, victims: List<Place>, becomes: Tag }

// The order of the victims makes no difference.
pub spec fn Effect.is_like(self, other: Effect) -> Bool {
  @from == other.from
    and @to == other.to
    and @becomes == other.becomes
    and @victims.size == other.victims.size
    and has_all(@victims, other.victims)
    and has_all(other.victims, @victims)
}

pub spec fn has_all<T: Exact>(whole: [T], part: [T]) -> Bool {
  every item in part { whole.has(item) }
}

// So code only has to compare two sets of victims one way round.
pub proof fn equal_part_is_all<T: Exact>(whole: [T], part: [T]) {
  claim if part.all_distinct(item => item) and part.size == whole.size and has_all(whole, part) {
    has_all(part, whole) and whole.all_distinct(item => item)
  } by {
    pigeonhole(part, item => item, whole)
  }
}

pub proof fn same_places_are_permutation(a: [Place], b: [Place]) {
  require are_distinct(a), are_distinct(b), has_all(a, b), has_all(b, a)
  claim is_permutation(a, b)
}
