// Adapts a list whose items have no ids, and may repeat, to extra/sortable.
import json { Json }

// The id follows its item through a move, which keeps the focus with the row that moved.
pub data Keyed<T> { id: Text, index: Int, item: T }

pub fn keyed<T: Json + Equal + Copy>(items: [T]) -> List<Keyed<T>> {
  List.filled_by(items.size, index => {
    item = items[index]
    repeats = items[..index].count(other => other == item)
    Keyed { id: "{json.encode(item)} {repeats}", index, item }
  })
}

pub fn moved<T>(take items: List<T>, from: Int, to: Int) -> List<T> {
  item = items.remove(from)
  items.insert(to, item)
  items
}

expect keyed([7, 8, 7]).map(it => it.id) == ["7 0", "8 0", "7 1"]
expect moved([1, 2, 3], 0, 2) == [2, 3, 1]
