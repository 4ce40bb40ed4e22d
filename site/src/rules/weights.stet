// What each material weighs: the workshop's own figure if it has given one, and otherwise a guess.
import json { Json }
import ./catalog { Feather, Frame, Item, Tip, Trimming }
import ./design { Design }

// Wire is weighed by the meter, and a feather by its longest plume.
pub type Material = frame(Frame) | wire | socket | feather(Feather) | tip(Tip) | trimming(Trimming)

pub Material is Json

// From 0.01 to 10,000 grams.
pub type Centigrams = Int where 1 <= it <= 1_000_000
pub type Weights = Map<Material, Centigrams>

// What's put on the scales.
fn Material.item(self) -> Item {
  match self {
    :frame(frame) => :frame(frame)
    :wire => :wire
    :socket => :socket
    :feather(feather) => :plume(feather, feather.longest)
    :tip(tip) => :tip(tip)
    :trimming(trimming) => :trimming(trimming)
  }
}

pub fn Material.label(self) -> Text {
  if self == :wire { "{@item().label()}, a meter" } else { @item().label() }
}

pub fn Material.short_name(self) -> Text {
  match self {
    :frame(_) | :wire | :socket => @item().label().lower_ascii()
    :feather(feather) => feather.name
    :tip(tip) => tip.name
    :trimming(trimming) => trimming.name
  }
}

pub fn all_materials() -> List<Material> {
  Frame.all.map(it => Material.frame(it))
    + [Material.wire, Material.socket]
    + Feather.all.map(it => Material.feather(it))
    + Tip.all.filter(it => it != :bare).map(it => Material.tip(it))
    + Trimming.all.map(it => Material.trimming(it))
}

pub fn Material.guessed_milligrams(self) -> Int {
  match self {
    :frame(frame) => frame.grams * 1000
    :wire => 60_000
    :socket => 5000
    :feather(feather) => feather.longest * feather.milligrams_per_cm
    :tip(tip) => tip.milligrams
    :trimming(trimming) => trimming.grams * 1000
  }
}

pub fn milligrams(material: Material, weights: Weights) -> Int {
  claim 0 <= result <= 10_000_000

  // A guess is only used where the workshop has given no weight. A bare tip isn't a thing to weigh.
  claim if material == :tip(:bare) {
    result == 0
  } else if weights.get(material) is some(centigrams) {
    result == centigrams * 10
  } else {
    result == material.guessed_milligrams()
  }

  if material == :tip(:bare) { return 0 }
  own = weights.get(material) else return material.guessed_milligrams()
  own * 10
}

// The design's materials whose weights are still guesses.
pub fn guessed(design: Design, weights: Weights) -> List<Material> {
  claim every material: Material {
    result.has(material) == (is_in(material, design) and not weights.has(material))
  }

  all_materials().filter(material => is_in(material, design) and not weights.has(material))
}

fn is_in(material: Material, design: Design) -> Bool {
  match material {
    :frame(frame) => frame == design.frame
    :wire | :socket => true
    :feather(feather) => design.rings.any(ring => ring.feather == feather)
    :tip(tip) => tip != :bare and design.rings.any(ring => ring.tip == tip)
    :trimming(trimming) => design.trimmings.has(trimming)
  }
}
