// How trains and bins look, so that they're the same on the map as in the list.
import extra/tui { Color, Style }
import ./harvest { Harvest }
import ./train { TrainId }

const liveries: List<u8> = [203, 39, 214, 177, 44, 211, 105, 185]

// For the mill, and the counts of bins there and at the farms.
pub const straw = Style { color: :numbered(179) }

pub fn livery(id: TrainId) -> Color { :numbered(liveries[id % liveries.size]) }

pub fn loco_style(id: TrainId) -> Style { Style { color: livery(id), reverse: true, bold: true } }

pub fn initial(state: Harvest, id: TrainId) -> Text {
  "{state.layout.drawing.locos[id].name.char_list()[0]}"
}

pub fn bin_glyph(state: Harvest, id: TrainId) -> Str {
  if state.is_homeward(id) { "■" } else { "□" }
}
