// Small designs whose figures can be worked out by hand.
import ./design { Design, Ring }

// An upright half moon with one ring and no trimmings.
pub fn fan_of(ring: Ring) -> Design {
  Design { name: "Sample", frame: :half_moon, rings: [ring], lean: 0 }
}

// From the left, the plumes are gold 40, scarlet 50, gold 60, scarlet 50 and gold 40.
pub fn five_plumes() -> Design { fan_of(Ring(:ostrich, 5, 60, 40, [:gold, :scarlet])) }
