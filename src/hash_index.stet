// A hash table of indexes into a list. Its user keeps the list, and compares the items.

pub type HashIndex { pub readonly slots: List<u32?> = [] }

pub fn HashIndex.new() -> HashIndex { HashIndex {} }

pub inline fn HashIndex.clear(edit self) { @slots.clear() }

// Forgets every index. The size should be a power of two.
pub inline fn HashIndex.reset(edit self, size: Size) {
  @slots.clear()
  @slots.grow_to(size, none)
}

// The index that a search for a hash meets after so many others. The search ends at none.
pub inline fn HashIndex.probe(self, hash: Size, passed: Size) -> u32? {
  claim result == @met(hash, passed)

  @slots[@slot_of(hash, passed)]
}

pub fn HashIndex.add(edit self, hash: Size, index: u32) {
  claim @slots.size == old @slots.size and @leads_to(hash, index)
  claim every other_hash: Int {
    every other: Int {
      if (old self).leads_to(other_hash, other) { @leads_to(other_hash, other) }
    }
  }

  for passed in 0..@slots.size {
    invariant every k in 0..passed { @met(hash, k) is not none }

    if @probe(hash, passed) is none {
      @slots[@slot_of(hash, passed)] = index
      return
    }
  }

  panic("the table is never full")
}

inline fn HashIndex.slot_of(self, hash: Size, passed: Size) -> Int {
  (hash + passed) & (@slots.size - 1)
}

pub spec fn HashIndex.met(self, hash: Int, passed: Int) -> u32? {
  slot = (hash + passed) & (@slots.size - 1)
  if 0 <= slot < @slots.size { @slots[slot] } else { none }
}

// Whether a search for the hash meets the index before it ends.
pub spec fn HashIndex.leads_to(self, hash: Int, index: Int) -> Bool {
  any passed in 0..@slots.size {
    @met(hash, passed) is some(found)
      and found == index
      and every k in 0..passed { @met(hash, k) is not none }
  }
}
