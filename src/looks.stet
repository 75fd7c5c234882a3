// The characters and colors that things are drawn with.
import extra/tui { Color, Style }
import ./bar { Shade }
import ./cell { Cell }
import ./cross { Ancestor }

// Without color, the ancestors are told apart by their characters.
pub type Palette = color | monochrome

pub data Look { glyph: Str, style: Style }

pub const plain = Style {}
pub const strong = Style { bold: true }
pub const muted = Style { dim: true }
pub const bracket = Style { color: :yellow, bold: true }

const ink = Color.rgb(20, 20, 20)
const error_style = Style { color: :rgb(255, 221, 51), background: ink, bold: true, reverse: true }

// Strawberry and teal, which also differ in lightness for those who can't tell them by hue.
table color_of(ancestor: Ancestor) -> Color {
  :a => :rgb(226, 61, 88)
  :b => :rgb(64, 196, 190)
}

// A block that's a little short of the whole cell leaves a line between one bar and the next.
table glyph_of(shade: Shade, palette: Palette) -> Str {
  :sure(_)     | :color      => "▇"
  :sure(:a)    | :monochrome => "█"
  :sure(:b)    | :monochrome => "─"
  :toss_up(_)  | :color      => "▒"
  :toss_up(:a) | :monochrome => "▓"
  :toss_up(:b) | :monochrome => "┄"
  :switch      | _           => "░"
  :untested    | _           => "·"
}

pub fn faded(ancestor: Ancestor) -> Style { Style { color: color_of(ancestor), dim: true } }

fn style_of(shade: Shade) -> Style {
  ancestor = shade.ancestor() else return plain
  Style { color: color_of(ancestor) }
}

// A letter or a dot is the same character in every shade, so it's underlined in a toss-up.
fn lettered(glyph: Str, shade: Shade, style: Style) -> Look {
  Look { glyph, style: Style { ..style, underline: shade is :toss_up(_) } }
}

pub fn cell_look(cell: Cell, palette: Palette) -> Look {
  // A reading is drawn as the letter that was recorded, and nothing else is drawn as a letter.
  claim (result.glyph == "A") == (cell is :reading(:a, _) | :error(:a, _) | :aside(:a, _))
  claim (result.glyph == "B") == (cell is :reading(:b, _) | :error(:b, _) | :aside(:b, _))

  // Errors stand out, even without color, and nothing else does.
  claim result.style.reverse == (cell is :error(_, _))

  match cell {
    :paint(shade) => Look { glyph: glyph_of(shade, palette), style: style_of(shade) }
    :reading(recorded, shade) => lettered(recorded.letter, shade, style_of(shade))
    :error(recorded, shade) => lettered(recorded.letter, shade, error_style)
    :aside(recorded, shade) =>
      lettered(recorded.letter, shade, Style { ..style_of(shade), dim: true })
    :no_reading(:switch) => Look { glyph: glyph_of(:switch, palette), style: plain }
    :no_reading(shade) => lettered("·", shade, style_of(shade))
  }
}

pub proof fn shades_can_be_told_apart(one: Shade, another: Shade, palette: Palette) {
  require one != another

  // Their characters differ, unless they're both sure or both toss-ups, and there's color.
  claim if cell_look(:paint(one), palette).glyph == cell_look(:paint(another), palette).glyph {
    palette is :color and (one, another) is (:sure(_), :sure(_)) | (:toss_up(_), :toss_up(_))
  }

  // Different ancestors have different colors, and paint with no ancestor has neither's.
  claim (cell_look(:paint(one), :color).style.color
      == cell_look(:paint(another), :color).style.color)
    == (one.ancestor() == another.ancestor())
}

// Whatever two columns hold, a toss-up in one never looks like a sure shade in the other. That
// doesn't depend on color.
pub proof fn no_toss_up_looks_sure(doubtful: Cell, sure: Cell, palette: Palette) {
  require doubtful.shade() is :toss_up(_), sure.shade() is :sure(_)

  spec one = cell_look(doubtful, palette)
  spec another = cell_look(sure, palette)
  claim one.glyph != another.glyph
    or Style { ..one.style, color: :usual } != Style { ..another.style, color: :usual }
}
