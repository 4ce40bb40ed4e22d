// Keeps the designs that others have taken the place of, with the latest first.
import ./design { Design }
import ./examples

pub fn put_aside(edit shelf: List<Design>, design: Design) {
  // Each design can be opened again, from the shelf or from the examples.
  claim shelf.has(design) or examples.all.has(design)
  claim every earlier in old shelf { shelf.has(earlier) }

  // A design that's new to the shelf goes first, and the others keep their order.
  claim if (old shelf).has(design) or examples.all.has(design) {
    identical(shelf, old shelf)
  } else {
    identical(shelf, [design] + old shelf)
  }

  if not shelf.has(design) and not examples.all.has(design) { shelf.insert(0, design) }
}

// A design is known by all that's in it, since names repeat and another tab can shift its place.
pub fn remove(edit shelf: List<Design>, design: Design) {
  // No other design is lost.
  claim every earlier in old shelf { earlier == design or shelf.has(earlier) }

  // Just that one goes, and the rest keep their order.
  claim if (old shelf).has(design) {
    any at, earlier in old shelf {
      earlier == design and identical(shelf, (old shelf)[..at] + (old shelf)[at + 1..])
    }
  } else {
    identical(shelf, old shelf)
  }

  if shelf.find(design) is some(at) { _ = shelf.remove(at) }
}
