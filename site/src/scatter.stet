// Variety for the scenery, which has to look the same each time that it's drawn.

// A number from 0 up to `limit` that seems to have nothing to do with `seed`.
pub fn scatter(seed: Int, limit: Int) -> Int { ((seed + 17) * (seed + 31) * 7919 % 10007) % limit }

const festive_colors: List<Literal> = [
  "#f0483e", "#ffb020", "#19a974", "#ee5fa7", "#2f9bea", "#ff7a1a", "#9a6bf2",
]

pub fn festive_color(seed: Int) -> Literal { festive_colors[seed % festive_colors.size] }
