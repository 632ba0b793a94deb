// The lines that tell what has happened, and which of them are shown when they don't all fit.
import ./game { Event, Game }
import ./notebook { Notebook }
import ./story

pub type EventLog {
  // Oldest first.
  pub readonly lines: List<Text> = [],
  highlights: Highlights = Highlights {},
}

// The positions of the lines from one action that the rest of its news mustn't push out.
data Highlights { chat: Size? = none, new_feuds: List<Size> = [] }

pub fn EventLog.new() -> EventLog { EventLog {} }

// Tells the events of one action, which has left the game as it is now.
pub fn EventLog.record(edit self, events: [Event], game: Game, notebook_before: Notebook) {
  // The game's notebook already has all that this action revealed. This one learns it a line at a
  // time, to tell which line is the first sign of a feud.
  var known = copy notebook_before

  told = @lines.size
  var highlights = Highlights {}
  for event in events {
    line = story.tell(game, event)
    if @lines.last() != line { @lines.push(line) }
    match event {
      :chat(member, topic) => {
        highlights.chat = @lines.size - 1
        if topic is :enemy(enemy) { known.note_bond(member, enemy) }
      }
      :deed(member, :avoids(enemy)) if known.bond(game.band, member, enemy) is :unknown => {
        highlights.new_feuds.push(@lines.size - 1)
        known.note_bond(member, enemy)
      }
      else => {}
    }
  }

  // An action that adds no line leaves the screen as it was, so that there's time to read it. But
  // the show repeats a chat's words only if the evening ended during that chat.
  if @lines.size > told or game.is_over() { @highlights = highlights }
}

// What a musician has just said, if nothing has been told since that chat.
pub fn EventLog.last_words(self) -> Str? { @lines[try @highlights.chat] }

// The lines that fit, oldest first. What has just been said has the first call on a row, then the
// lines that have just revealed a feud, and then the rest, each from the newest.
pub fn EventLog.latest_lines(self, rows: Size) -> List<Text> {
  var wanted = @highlights.new_feuds.reversed()
  if @highlights.chat is some(at) { wanted.insert(0, at) }
  for at in reverse max(@lines.size - rows, 0)..@lines.size { wanted.push_unique(at) }
  wanted.first_items(rows).sorted().map(at => copy @lines[at])
}
