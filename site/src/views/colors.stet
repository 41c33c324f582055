import ../rules/grid { RegionId }

// Neighbors in this list are far apart on the color wheel.
const hues = [295, 175, 85, 350, 245, 135, 50, 210, 320, 110, 20, 270]

// An element with the class "tinted" makes its colors from this, which it's given as --hue.
pub fn hue_of(id: RegionId) -> Int { hues[id.floor_mod(hues.size)] }
