// Puts the game into words. It gives away only what the manager knows.
import ./band { Member }
import ./game { Event, Game, Reconciliation }
import ./habits { Want }
import ./musician { Deed, Musician }
import ./notebook { Topic }
import ./refusal { Refusal }

// One line about something that has just happened.
pub fn tell(game: Game, event: Event) -> Text {
  names = game.cast.names
  match event {
    :deed(member, deed) => "{names[member]} {tell_deed(game, member, deed)}."
    :chat(member, topic) => "{names[member]}: \"{speech(game, member, topic)}\""
    :peace(Reconciliation { peace, owed_instead_by, .. }) => {
      favour = if owed_instead_by is some(member) {
        " {names[member]} owes you a favour."
      } else {
        ""
      }

      "{names[peace.one]} and {names[peace.other]} made peace, thanks to {names[peace.go_between]}.{favour}"
    }
    :quarrel(quarrel) => "{names[quarrel.one]} and {names[quarrel.other]} quarrelled."
  }
}

fn tell_deed(game: Game, member: Member, deed: Deed) -> Text {
  match deed {
    :sets_off(want) if game.notebook.knows_habits(member) => "sets off for {place(want)}"
    :sets_off(_) => "is on the move"
    :stays_put => "is staying put"
    :spots_urn => "spots the urn, and has to have a coffee"
    :avoids(enemy) => "sees {game.cast.names[enemy]}, and won't go that way"
    :finds_door_closed => "finds a door closed"
    :calls_roadie(_) => "loses patience, and has a roadie clear the way"
    :gives_up(want) if game.notebook.knows_habits(member) =>
      "is tired of waiting, and gives up on {place(want)}"
    :gives_up(_) => "is tired of waiting, and gives up"
    :arrives(haunt) if game.notebook.knows_habits(member) => "gets to {haunt.title}, as promised"
    :arrives(_) => "gets there, as promised"
  }
}

fn speech(game: Game, member: Member, topic: Topic) -> Text {
  match topic {
    :habits => {
      who = game.musicians[member]
      aside = if who.drinks_coffee() { "" } else { " I never touch coffee." }
      "My room, then {place(who.routine[1].want)}, then {place(who.routine[2].want)}.{aside}"
    }
    :friend(other) => "{game.cast.names[other]} is all right. We trust each other."
    :enemy(other) => "{game.cast.names[other]} {game.cast.grudge(member, other).charge}."
    :old_times => "Did I ever tell you about the first tour? Well, I'll tell you again."
    :promise(haunt) => "{haunt.title}? All right, I'll wait there."
    :let_go => "About time."
  }
}

pub fn explain(game: Game, refusal: Refusal) -> Text {
  names = game.cast.names
  match refusal {
    :wall => "There's a wall in the way."
    :urn_too_wide => "The urn won't fit through a dressing room's door."
    :no_door => "There's no door within reach."
    :no_urn => "The urn isn't within reach."
    :nobody_here => "There's nobody in this room to talk to."
    :stranger(member) => "Talk to {names[member]} before you ask a favour."
    :no_favour(member) => "{names[member]} owes you no favour."
    :no_promise(member) => "{names[member]} has no promise to keep."
  }
}

fn place(want: Want) -> Str {
  match want {
    :own_room => "their room"
    :coffee => "coffee"
    :haunt(haunt) => haunt.title
  }
}

// Rounds up, so that it never says that no time is left while some is.
pub fn minutes(time: Duration) -> Text { "{time.round_up(1m) / 1m}m" }

// What a musician is doing now, and will do next.
pub fn status(game: Game, who: Musician) -> Text {
  if not game.notebook.knows_habits(who.member) { return "Talk to them to learn their habits" }
  if who.route is none {
    return "Can't get to {place(who.want())}; will wait {minutes(who.patience_left)}"
  }

  sequel = if who.promise is none {
    "then {place(who.routine[who.next_habit_index()].want)}"
  } else {
    "as promised"
  }

  if not who.is_content(game.backstage) {
    is_following = who.want() is :coffee and game.backstage.urn is :carried
    return if is_following { "Following the urn" } else { "Off to {place(who.want())}, {sequel}" }
  }

  pastime = match who.want() {
    :own_room => "Resting"
    :coffee => "Drinking coffee"
    :haunt(haunt) => "At {haunt.title}"
  }

  "{pastime} for {minutes(who.stay_left)}, {sequel}"
}
