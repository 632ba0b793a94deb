// Draws the show: whoever is willing to play, under the lights, in front of the crowd.
import extra/tui { Frame }
import ./band { band_size }
import ./game { Game }
import ./palette

pub const rows = 8

const spacing = 14

// In the order of `cast.instruments`.
const players: [[Str; 3]; band_size] = [
  ["  \\o_.  ", "   | |  ", "  / \\|  "],
  ["   o /  ", "  (O/   ", "  / \\   "],
  ["   o    ", "  (O==# ", "  / \\   "],
  [" _\\o/_  ", "[_] [_] ", " |(O)|  "],
  ["   o    ", "[|||||] ", "  / \\   "],
]

pub fn draw(edit frame: Frame, game: Game) {
  lineup = game.band.largest_lineup()
  for member in lineup {
    middle = frame.columns / 2 + (member - band_size / 2) * spacing
    name = game.cast.names[member]
    frame.put(middle - 1, 0, "/|\\", palette.coffee)
    for row, line in players[member] {
      frame.put(middle - 3, 2 + row, line, palette.member(member))
    }

    frame.put(middle - name.size / 2, 1, name, palette.member(member))
  }

  frame.put(0, 5, "═".repeat(frame.columns), palette.wall)

  // The more of the band there is, the fewer seats are empty.
  fan = if game.is_won() { "\\o/" } else { " o " }
  gap = " ".repeat(1 + (band_size - lineup.size) * 4)
  for row in 6..rows {
    frame.put(row % 2 * 2, row, (fan + gap).repeat(frame.columns / 4), palette.faint)
  }
}
