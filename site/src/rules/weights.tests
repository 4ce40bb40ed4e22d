import ./load
import ./samples { drawn }

test "a material is named as a guess exactly when its weight would change the load" (seed: u32) {
  set_time_limit(120s)
  design = drawn(seed)
  named = guessed(design, Map())
  for material in all_materials() {
    heaviest: Weights = Map.of_pairs([(material, 1_000_000)])
    expect named.has(material) == (load.weight(design, heaviest) != load.weight(design, Map()))
    expect guessed(design, heaviest) == named.filter(it => it != material)
  }
}
