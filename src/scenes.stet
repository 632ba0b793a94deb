// The moments that stop the game until the player has read them: meetings, and showtime.
import ./arena { RoomId }
import ./band { Member, Peace, band_size }
import ./game { Game, Quarrel, quarrel_time }

pub data Scene { title: Text, paragraphs: List<Text>, is_happy: Bool, room: RoomId }

fn room_name(game: Game, room: RoomId) -> Text {
  game.cast.room_name(game.backstage.arena.rooms[room].purpose)
}

// Such as "Ada, Baz and Cleo".
pub fn list_names(game: Game, members: [Member]) -> Text {
  names = members.map(member => copy game.cast.names[member])
  if names.size < 2 { return names.join("") }
  "{names[..names.size - 1].join(", ")} and {names[names.size - 1]}"
}

pub fn peace(game: Game, made: Peace, room: RoomId) -> Scene {
  grudge = game.cast.grudge(made.one, made.other)
  pair = list_names(game, [made.one, made.other])
  Scene {
    title: "Peace: {room_name(game, room)}",
    paragraphs: [
      "{pair} freeze. {game.cast.names[made.go_between]}, whom they both trust, asks what really happened with {grudge.subject}. It turns out that {grudge.truth}. Twenty years, over that.",
      "{pair} now trust each other, so either can be the other's go-between.",
    ],
    is_happy: true,
    room,
  }
}

pub fn quarrel(game: Game, row: Quarrel) -> Scene {
  (one, other) = (game.cast.names[row.one], game.cast.names[row.other])
  feuds_here = game.band.feuds().count(((a, b)) => row.present.has[a] and row.present.has[b])
  reason = if feuds_here > 1 {
    "With more than one feud in the room, nobody will back down."
  } else {
    "There's nobody here whom they both trust."
  }

  Scene {
    title: "Quarrel: {room_name(game, row.room)}",
    paragraphs: [
      "\"{other} {game.cast.grudge(row.one, row.other).charge}!\" shouts {one}. {other} says that it was the other way round.",
      "{reason} It takes you {quarrel_time / 1m} minutes to get them back to their dressing rooms.",
    ],
    is_happy: false,
    room: row.room,
  }
}

table review(lineup_size: Int) -> Str {
  5    => "They walk on together, and nobody can hear the first song for the crowd. After the third encore, they all squeeze into one dressing room."
  4    => "It's a fine show, with a gap where someone ought to be. The reviews say 'so nearly'."
  3    => "They get through the hits as a trio. A third of the crowd wants its money back."
  else => "It's billed at the last moment as an intimate acoustic evening. Your phone is already ringing."
}

// Only those who all trust each other will share a stage.
pub fn showtime(game: Game) -> Scene {
  lineup = game.band.largest_lineup()
  var paragraphs: List<Text> = ["On stage: {list_names(game, lineup)}.", review(lineup.size)]
  if game.is_won() {
    paragraphs.push(
      "You did it with {(game.time_left / 1m).with_noun("minute", "minutes")} to spare, and {game.quarrels.with_noun("quarrel", "quarrels")}."
    )
  } else {
    meetings = game.band.peace_order().map(
      each => "  {list_names(game, [each.one, each.other])}, with {game.cast.names[each.go_between]}"
    )
    paragraphs.push(
      "These meetings, in this order, would have finished the job:\n{meetings.join("\n")}"
    )
  }

  Scene {
    title: if lineup.size == band_size { "Showtime: reunited" } else { "Showtime" },
    paragraphs,
    is_happy: game.is_won(),
    room: game.backstage.arena.room_for(:haunt(:stage)),
  }
}
