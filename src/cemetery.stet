// The graves of a cemetery, and the styles that were found in them.
import bitset { BitSet }

// A grave is known by its index in `Cemetery.graves`, which follows the rows of the table.
pub type Grave = Size

pub data Style { name: Text, graves: BitSet }

pub data Cemetery { graves: List<Text>, styles: List<Style> } where graves.size > 0

// Returns the names of the styles that were found in a grave.
pub fn Cemetery.styles_in(self, grave: Grave) -> List<Text> {
  @styles.filter_map(style => if style.graves.has(grave) { style.name } else { none })
}
