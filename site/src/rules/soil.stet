// What the ground is made of, and how hard the exhaust has to blow to move it.

pub const max_stress = 1000

// How hard the exhaust drags on the ground, in pascals.
pub type Stress = Int where 0 <= it <= max_stress

// The soils are listed as they first lie, from the surface down. `drag` is how readily a loose
// grain follows the exhaust, so dust carries across the lot while clay drops on the crater's rim.
pub table Soil | title: Str | resistance: Stress | drag: F32 {
  dust         | "Dust"     | 22                 | 1.0
  grit         | "Grit"     | 31                 | 0.7
  rust         | "Rust"     | 39                 | 0.55
  ice          | "Ice"      | 48                 | 0.6
  clay         | "Clay"     | 60                 | 0.45
  bedrock      | "Bedrock"  | 1000               | 0.0
}

// Each soil is harder than those above it, so dust goes first, and then grit.
claim every upper: Soil {
  every lower: Soil {
    Int(upper) >= Int(lower) or upper.resistance < lower.resistance
  }
}

// Whether exhaust of this strength can move a grain of this soil.
pub fn Soil.yields_to(self, stress: Stress) -> Bool {
  claim result == (stress > @resistance)

  // Still air moves nothing, and no exhaust moves the bedrock.
  claim if stress == 0 or self == :bedrock { not result }

  stress > @resistance
}
