// The characters and colors that things are drawn with.
import extra/tui { Color, Style }
import ./bar { Shade }
import ./cross { Ancestor }

// Without color, the ancestors are told apart by their characters.
pub type Palette = color | monochrome

pub data Look { glyph: Str, style: Style }

pub const plain = Style {}
pub const strong = Style { bold: true }
pub const muted = Style { dim: true }

// Strawberry and teal, which also differ in lightness for those who can't tell them by hue.
table color_of(ancestor: Ancestor) -> Color {
  :a => :rgb(226, 61, 88)
  :b => :rgb(112, 214, 208)
}

// A block that's a little short of the whole cell leaves a line between one bar and the next.
table glyph_of(shade: Shade, palette: Palette) -> Str {
  :sure(_)     | :color      => "▇"
  :sure(:a)    | :monochrome => "█"
  :sure(:b)    | :monochrome => "─"
  :toss_up(_)  | :color      => "▒"
  :toss_up(:a) | :monochrome => "▓"
  :toss_up(:b) | :monochrome => "┄"
  :switch      | _           => "░"
  :untested    | _           => "·"
}

pub fn shade_look(shade: Shade, palette: Palette) -> Look {
  style = if shade.ancestor() is some(ancestor) {
    Style { color: color_of(ancestor) }
  } else {
    plain
  }

  Look { glyph: glyph_of(shade, palette), style }
}
