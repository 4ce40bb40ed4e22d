// Each of the workshop's facts about its materials, as a field shows it and sets it.
import ./catalog { Feather, Item, Stock }
import ./materials { Materials }
import ./weights { Material }

type Reais = Decimal(2)

pub type Detail = weight(Material) | bundle_size(Feather) | stored(Stock) | price(Item)

// This is empty where the workshop has given nothing.
pub fn Detail.text_in(self, materials: Materials) -> Text {
  text: Text? = match self {
    :weight(material) => materials.weights.get(material).map(it => "{F64(it) / 100.0}")
    :bundle_size(feather) => materials.bundle_sizes.get(feather).map(it => "{it}")
    :stored(stock) => materials.store.get(stock).map(it => "{it}")
    :price(item) => materials.prices.get(item).map(it => "{Reais.units(it)}")
  }

  text else ""
}

// The number is one that `Entry.read` gave.
pub fn Detail.set(self, edit materials: Materials, number: Int) {
  match self {
    :weight(material) => materials.weights[material] = number
    :bundle_size(feather) => materials.bundle_sizes[feather] = number
    :stored(stock) => materials.store[stock] = number
    :price(item) => materials.prices[item] = number
  }
}

pub fn Detail.clear(self, edit materials: Materials) {
  match self {
    :weight(material) => materials.weights.swap_remove(material)
    :bundle_size(feather) => materials.bundle_sizes.swap_remove(feather)
    :stored(stock) => materials.store.swap_remove(stock)
    :price(item) => materials.prices.swap_remove(item)
  }
}
