// Each of the workshop's facts about its materials, as it's typed into a field.
import ./catalog { Feather, Item, Stock }
import ./materials { Centavos, Materials, blank }
import ./notation { Notation }
import ./store { Count }
import ./weights { Centigrams, Material }
import ./workshop { BundleSize }

type Hundredths = Decimal(2)

pub type Entry = weight(Material) | bundle_size(Feather) | stored(Stock) | price(Item)

pub fn Entry.allowed(self) -> Str {
  match self {
    :weight(_) => "0.01 to 10000, with up to two decimals"
    :bundle_size(_) => "a whole number from 1 to 1000"
    :stored(_) => "a whole number from 1 to 1000000"
    :price(_) => "0 to 100000, with up to two decimals"
  }
}

// This is empty where the workshop has given nothing.
pub fn Entry.text_in(self, materials: Materials) -> Text {
  text: Text? = match self {
    :weight(material) => materials.weights.get(material).map(it => "{F64(it) / 100.0}")
    :bundle_size(feather) => materials.bundle_sizes.get(feather).map(it => "{it}")
    :stored(stock) => materials.store.get(stock).map(it => "{it}")
    :price(item) => materials.prices.get(item).map(it => "{Hundredths.units(it)}")
  }

  text else ""
}

// The materials with this entry changed, or none if the text isn't a value that it allows.
pub fn Entry.applied(self, text: Str, take materials: Materials) -> Materials? {
  (whole, hundredths) = (Notation.whole.read(text), Notation.strict_decimal.read(text))
  match self {
    :weight(material) if text.is_blank() => materials.weights.swap_remove(material)
    :weight(material) => materials.weights[material] = try Centigrams.of(try hundredths)
    :bundle_size(feather) if text.is_blank() => materials.bundle_sizes.swap_remove(feather)
    :bundle_size(feather) => materials.bundle_sizes[feather] = try BundleSize.of(try whole)
    :stored(stock) => materials.store[stock] = try Count.of(try whole)
    :price(item) if text.is_blank() => materials.prices.swap_remove(item)
    :price(item) => materials.prices[item] = try Centavos.of(try hundredths)
  }

  materials
}

pub fn Entry.allows(self, text: Str) -> Bool { @applied(text, blank) is not none }
