// The plumes that the workshop already has, and how a line of the order draws on them.
import ./catalog { Stock }

pub type Count = Int where 1 <= it <= 1_000_000
pub type Store = Map<Stock, Count>

// Some stored plumes that are all alike.
pub data Pile { stock: Stock, count: Int } where count >= 0

pub spec fn total(piles: [Pile]) -> Int { piles.sum(pile => pile.count) }

pub spec fn count_of(stock: Stock, piles: [Pile]) -> Int {
  piles.sum(pile => if pile.stock == stock { pile.count } else { 0 })
}

// An order draws on this copy of the store, which has the shortest plumes first.
pub fn laid_out(store: Store) -> List<Pile> {
  claim every stock: Stock { count_of(stock, result) == (store.get(stock) else 0) }
  claim every at in 1..result.size { result[at - 1].stock.length <= result[at].stock.length }

  var piles = List<Pile>()
  for stock, count in store { piles.push(Pile { stock, count }) }
  piles.sorted_by(pile => pile.stock.length)
}

fn can_serve(stored: Stock, line: Stock) -> Bool {
  stored.dye == line.dye and stored.feather == line.feather and stored.length >= line.length
}

// How many of these plumes could serve this line.
pub spec fn serving(piles: [Pile], line: Stock) -> Int {
  piles.sum(pile => if can_serve(pile.stock, line) { pile.count } else { 0 })
}

pub fn available(left: [Pile], line: Stock) -> Int {
  claim result == serving(left, line)

  left.sum(pile => if can_serve(pile.stock, line) { pile.count } else { 0 })
}

// Takes that many plumes for a line, from the first piles that can serve it.
pub fn draw(edit left: List<Pile>, line: Stock, wanted: Int) -> List<Pile> {
  require 0 <= wanted <= available(left, line)
  claim total(result) == wanted
  claim every pile in result { pile.count > 0 and can_serve(pile.stock, line) }

  // What's taken is no longer there for another line.
  claim every stock: Stock {
    count_of(stock, left) + count_of(stock, result) == count_of(stock, old left)
  }

  var taken = List<Pile>(), short = wanted
  for at in 0..left.size {
    invariant total(taken) + short == wanted and left.size == (old left).size
    invariant every later in at..left.size { left[later] == (old left)[later] }
    invariant 0 <= short <= serving((old left)[at..], line)

    (stock, count) = (left[at].stock, min(short, left[at].count))
    if count > 0 and can_serve(stock, line) {
      taken.push(Pile { stock, count })
      left[at].count -= count
      short -= count
    }
  }

  taken
}
