// How the masks look, wherever they're drawn.
import extra/tui { Style }
import ./story { Quirk }
import ./wall { Face, Mask }

pub const plain = Style {}
pub const faint = Style { dim: true }
pub const strong = Style { bold: true }

pub const penciled = Style { color: :green, italic: true }

// What a theory has a mask say, and a reply that's at odds with that.
pub const supposed = Style { color: :magenta, italic: true }
pub const clashing = Style { color: :red, bold: true, reverse: true }

pub const art_columns = 7

pub table art(face: Face) -> [Str; 3] {
  :bat  => [`/V\_/V\`, `( o o )`, ` \v_v/ `]
  :cat  => [`/\___/\`, `(=o.o=)`, ` \_w_/ `]
  :echo => [` .---. `, `((o o))`, ` \_-_/ `]
  :fox  => [`|\___/|`, `\ - - /`, ` '\v/' `]
  :goat => [` \\_// `, `<(o o)>`, `  \Y/  `]
  :imp  => [`(\___/)`, `( > < )`, ` \www/ `]
  :king => [`\^V^V^/`, `| o o |`, `'~~=~~'`]
  :moon => [` .---. `, `( - -((`, ` '-.-' `]
  :owl  => [`^-----^`, `(O) (O)`, ` \_v_/ `]
  :pig  => [`n_____n`, `( o o )`, ` \(")/ `]
  :ram  => [`(@)~(@)`, ` (o o) `, `  \u/  `]
  :sun  => [` \'|'/ `, `-(^ ^)-`, ` /._.\ `]
}

// These are middle tones, which show on dark and light backgrounds.
table color_number(face: Face) -> u8 {
  :bat  => 135
  :cat  => 179
  :echo => 44
  :fox  => 208
  :goat => 144
  :imp  => 196
  :king => 170
  :moon => 111
  :owl  => 137
  :pig  => 211
  :ram  => 71
  :sun  => 220
}

pub fn face_style(face: Face) -> Style { Style { color: :numbered(color_number(face)) } }

pub table symbol(quirk: Quirk) -> Str {
  :repeats     => "="
  :reverses    => "⇄"
  :exaggerates => "+"
}

pub table quirk_style(quirk: Quirk) -> Style {
  :repeats     => Style { dim: true }
  :reverses    => Style { color: :cyan }
  :exaggerates => Style { color: :red }
}

pub fn name_tag(mask: Mask) -> Text {
  if mask.is_suspect { "{mask.face.title}*" } else { mask.face.title }
}

pub fn name_style(mask: Mask) -> Style { Style { ..face_style(mask.face), bold: mask.is_suspect } }
