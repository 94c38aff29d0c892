// Chooses some of many items.
import random { Rng }

pub fn pick<T: Copy + Owned>(edit rng: Rng, items: [T]) -> T { items[rng.below(items.size)] }

// Up to `count` items, evenly spaced from the first.
pub fn spread<T: Copy + Owned>(items: [T], count: Size) -> List<T> {
  items.chunks(1 + items.size / count).map(few => few[0])
}
