// The colors. Everything that they show is also shown by a letter or a shape.
import extra/tui { Color, Run, Style }
import ./band { Member, band_size }
import ./cast { Cast }

const member_colors: [Color; band_size] = [
  :numbered(205),
  :numbered(39),
  :numbered(77),
  :numbered(208),
  :numbered(141),
]

pub fn member(who: Member) -> Style { Style { color: member_colors[who], bold: true } }

pub const plain = Style {}
pub const strong = Style { bold: true }
pub const faint = Style { color: :numbered(244) }
pub const wall = Style { color: :numbered(241) }
pub const good = Style { color: :green, bold: true }
pub const bad = Style { color: :red, bold: true }
pub const coffee = Style { color: :yellow, bold: true }
pub const swinging_door = Style { color: :numbered(137) }

// Gives each musician's name its color.
pub fn with_names(cast: Cast, text: Str, style: Style) -> List<Run> {
  var runs = List<Run>()
  for word in text.split(' ') {
    named = cast.names.find_where(name => word.trim_chars("\"").starts_with(name))
    runs.push(Run { text: "{word} ", style: if named is some(who) { member(who) } else { style } })
  }

  runs
}
