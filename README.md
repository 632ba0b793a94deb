# Five Separate Dressing Rooms

A terminal game. You manage a band that hasn't spoken in twenty years, and the show starts in two
hours. Learn who trusts whom, then use the doors and the coffee urn to keep enemies apart until you
can bring them together with someone they both trust.

    stet build
    tmp/main             # a new band and arena
    tmp/main --seed 5    # the same ones every time

It needs a UTF-8 terminal of at least 79 columns by 24 rows.

## How to play
There are six feuds. One ends when the pair are in a room with someone they both trust, and no other
feud is in there. Any other meeting of enemies is a quarrel, which costs five minutes. Time passes
only as you act.

| Key | What it does |
|-|-|
| arrows, or h j k l | Walk. You're the `@`, and each musician is their initial. |
| t | Talk to the nearest musician in your room. You learn something, and they stand still. |
| u | Lift or put down the urn, `u`. Four of the five will follow it once they've seen it. |
| p | Prop the highlighted door, `/`, so that it can be seen through. Again lets it swing, `▒`. |
| c | Close it, `#`, so that musicians go round or wait. Again lets it swing. |
| Space, or . | Wait until something happens, or for a moment. |
| n, ?, q | Notes, help and quit. |

Nobody walks in on an enemy they can see. So a propped door keeps two people apart, and a swinging
one lets you bring them together.

## What's proved
- Given who is present and how they get on, a meeting ends a feud exactly when it's the only one in
  the room and someone there is trusted by both. It changes no other relationship. Working out who
  is in the room is only tested.
- Every band, after any meetings at all, has an order of meetings that ends all of its feuds. This is
  about relationships, and not the arena or the clock.
- A musician never steps into a room where they can see one of their enemies. Listing their enemies
  and where those are is only tested.
- Anyone whom the notebook works out to be a go-between really is trusted by both of the pair.

## What's checked at run time
Before an evening is offered, a stand-in manager wins it with the player's own actions and 45 minutes
to spare, and a manager who only waits fails to. The stand-in knows everything and can look ahead.

## What's only tested
- Routes are the shortest, which is compared with a slow, plain search.
- Over whole evenings of random play, no musician walks through a wall or a closed door, enters another's
  dressing room or is left in a room with an enemy.
- Every room can be reached, and there's a way round each door between halls.
- Habits, patience, what musicians remember, the clock, the words and the screen.

## The code
| In src/ | What it has |
|-|-|
| band | Relationships, and how a meeting is decided |
| arena, backstage, route | The floor plan; the doors, the urn and the manager; finding the way |
| habits, musician | What each musician wants, knows and does |
| game, notebook | One evening, and what the manager has learned in it |
| rehearsal | The stand-in manager |
| cast, story, scenes | Names and words |
| app, view, pages, map_view, stage_view, palette, main | The screen and the keys |
