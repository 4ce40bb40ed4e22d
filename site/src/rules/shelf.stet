// Keeps the designs that others have taken the place of, with the latest first.
import ./design { Design }
import ./examples

pub fn put_aside(edit shelf: List<Design>, design: Design) {
  // Each design can be opened again, from the shelf or from the examples.
  claim shelf.has(design) or examples.all.has(design)
  claim every earlier in old shelf { shelf.has(earlier) }

  if not shelf.has(design) and not examples.all.has(design) { shelf.insert(0, design) }
}
