// The optional places, which earn a view its score.
import ./screens { Marker }

pub const max_weight = 1_000_000_000
pub type Weight = Int where 0 <= it <= max_weight
pub data Place { name: Text, marker: Marker, weight: Weight, is_favorite: Bool = false }
