// Helpers for sets of numbers, and for lists of such sets.

import bitset { BitSet }

pub spec fn is_below(set: BitSet, count: Int) -> Bool {
  every number: Int {
    if set.has(number) { 0 <= number < count }
  }
}

pub fn add_each(edit set: BitSet, numbers: [Size]) {
  claim every number: Int {
    set.has(number) == ((old set).has(number) or any added in numbers { added == number })
  }

  for number in numbers { set.add(number) }
}

// Adds a number to the set at each of `places`.
internal fn add_to_each(edit sets: [BitSet], places: BitSet, number: Size) {
  proved require is_below(places, sets.size)
  claim every at, set in sets {
    every n: Int {
      set.has(n) == ((old sets)[at].has(n) or (n == number and places.has(at)))
    }
  }

  for place in places.iter() {
    invariant every at, set in sets {
      every n: Int {
        set.has(n)
          == ((old sets)[at].has(n) or (n == number and places.has(at) and not _rest.has(at)))
      }
    }

    sets[place].add(number)
  }
}

// Adds `numbers` to the set at each of `places`, one at a time. That's quicker for a few numbers,
// since it doesn't go over the rest of each set.
internal fn add_few_to_each(edit sets: [BitSet], places: BitSet, numbers: BitSet) {
  proved require is_below(places, sets.size)
  claim every at, set in sets {
    every n: Int {
      set.has(n) == ((old sets)[at].has(n) or (numbers.has(n) and places.has(at)))
    }
  }

  listed = numbers.list()
  for done, number in listed {
    invariant every at, set in sets {
      every n: Int {
        set.has(n)
          == ((old sets)[at].has(n)
            or (places.has(at) and any added in listed[..done] { added == n }))
      }
    }

    add_to_each(edit sets, places, number)
  }
}

// This has the same effect, but goes over each set a word at a time, which is quicker for many.
internal fn add_many_to_each(edit sets: [BitSet], places: BitSet, numbers: BitSet) {
  proved require is_below(places, sets.size)
  claim every at, set in sets {
    every n: Int {
      set.has(n) == ((old sets)[at].has(n) or (numbers.has(n) and places.has(at)))
    }
  }

  listed = places.list()
  for done, place in listed {
    invariant every at, set in sets {
      every n: Int {
        set.has(n)
          == ((old sets)[at].has(n)
            or (numbers.has(n) and any added in listed[..done] { added == at }))
      }
    }

    sets[place].add_all(numbers)
  }
}
