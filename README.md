# Five Separate Dressing Rooms

A terminal game. You manage a band that hasn't spoken in twenty years, and the show starts in two
hours. Learn who trusts whom, then use the doors, the coffee urn and a few favours to keep enemies
apart until you can bring them together with someone they both trust.

    stet build
    tmp/main             # a new band and arena
    tmp/main --seed 5    # the same ones every time

It needs a UTF-8 terminal of at least 79 columns by 24 rows.

## How to play
There are six feuds. One ends when the pair are in a room with someone they both trust, and no other
feud is in there. Any other meeting of enemies is a quarrel, which costs five minutes. Time passes
only as you act.

| Key | What it does |
|-|-|
| arrows, or h j k l | Walk. You're the `@`, and each musician is their initial. |
| t | Talk to the nearest musician in your room. You learn something, and they stand still. |
| a | Ask them a favour, once you've talked: 1 to 7 choose a room to wait in, 0 lets them go, and Esc cancels. |
| u | Lift or put down the urn, `u`. Four of the five will follow it once they've seen it. |
| p | Prop the highlighted door, `/`, so that it can be seen through. Again lets it swing, `▒`. |
| c | Close it, `#`, so that musicians go round or wait. Again lets it swing. |
| Space, or . | Wait until something happens, or for a moment. |
| z | Take back your last action, or a whole run of Space, unless it made a peace or ended the evening. It goes back only one. |
| n, ?, q | Notes, help and quit. |

If several musicians share the nearest tile, `t` takes them in turn: first anyone you've never talked
to, and then whoever you chatted with longest ago. `a` goes to the one you chatted with last, and a
request counts as a chat. So to reach any of them, press `t` until they answer, and then `a` to ask.

Nobody walks in on an enemy they can see. So a propped door keeps two people apart, and a swinging
one lets you bring them together. Someone who's still being turned back by enemies after 8 minutes
gives up, and goes on to their next habit.

Each musician starts out owing you one favour, `★`, and the go-between of a peace owes you one again.
If they owe one already, it falls to another go-between in the room who doesn't. Someone who promises
to wait in a room makes their own way there, ignores the urn and stays for 15 minutes. If they give
up on the way, or a quarrel sends them home, the favour is still spent.

If one action brings more news than the log has room for, it keeps a chat's words, then the lines that
revealed a feud, and then the newest of the rest. If even the feuds don't fit, the roster shows the
rest, each as a `×`.

## What's proved
These hold for every game and every action, at `Game.act`, which the keys call.
- A meeting is decided by exactly who is in the room and how they get on. It ends a feud when that's
  the only one there and someone present is trusted by both, and is otherwise a quarrel. Nothing else
  changes a relationship, and a friendship is never lost.
- Enemies are never left in a room together, and no musician is ever in another's dressing room.
- A musician takes one step in an action at most, or five during a chat, and none through a wall or a
  closed door. The exception is that those with an enemy at a quarrel are put back in their rooms.
- A door changes only when the manager works it, or a roadie opens it. That the manager's door ends
  up as they asked is only tested.
- A musician is never reported to avoid a friend.
- No meeting happens in a room whose doors are all propped or closed.
- Everyone starts owing one favour. Asking someone to wait spends theirs, and nothing else but a
  peace changes what's owed. Nobody takes on a promise, or more time on one, except by being asked for
  a favour that they owe.
- A peace earns exactly one favour if any go-between there owes none, and otherwise none. It's owed by
  the one who's thanked, or if they owe one already, by the first go-between there who owes none.
- A promise's 15 minutes run down by at most 6 seconds for each turn that its musician could take.
  It ends early only if they give up, a quarrel sends them home, or the manager asks something else
  of them. That they never give up or step outside once they're in the room is only tested.
- The manager is never in a wall, the urn is never in a dressing room, and the clock never passes
  zero. An action that's refused changes nothing, and any other takes time.

These hold for each turn that a musician takes. That they get their turns is only tested.
- They know of exactly the enemies in sight, and never walk in on one. They believe each door to be
  closed or open as they last saw it, unless they've since had it opened.
- Each route that they choose is a shortest one, given what they know, and they're left without one
  only if they know of no way. They keep it until it's blocked, their goal moves, they learn that a
  door was closed or opened, or they see that an enemy has left a room that they were avoiding.
  This doesn't mean that they arrive. What they want, and how long they wait, is only tested.
- On the way to one thing, their turns are counted from the first in which an enemy makes them leave a
  route. They give up if one does so in turn 80 or later. That the count starts afresh with a promise,
  being let go or a quarrel is only tested, and so is the turn in which the urn tempts them.
- They're reported to set off only for what they now want, and only if it's in another room. They're
  reported to stay put just when a stay ends, the urn doesn't tempt them, and they want the same room.
- A roadie opens no door that isn't on their route.
- If enemies make them wait or choose a longer way, they're reported to avoid an enemy in sight, and
  never one who's out of sight. An earlier report counts, until they walk into a room that they want.
  That it names the enemy who is really in the way, and just once, is only tested.
- The urn doesn't tempt them until four minutes of their own turns after a coffee break, however it
  ended. That it does tempt them then is only tested.
- A promise's stay runs down only in the room that they promised, and the promise ends when it's up.
  The urn doesn't tempt them before then. They're reported to arrive just when they walk into that
  room. The rules above for routes, doors and enemies hold with a promise too.

That a report reaches the log is only tested, and other news can push it off the screen unread.

These hold for `z`, in `App`, which the keys call.
- On the screen where you walk, `z` puts the whole game and the log back to just before your last
  action, or your last run of Space. An action that was refused doesn't count.
- It changes neither if that action made a peace, if you've already taken it back, or on any other
  screen. So an action that ends the evening can't be taken back.
- It never undoes a peace, or changes any other relationship.

That each Space begins a new run is only tested. So is what `a`, its list and the other pages leave
for `z` to take back.

And apart from any evening:
- Every band, after any meetings at all, has an order of meetings that ends all of its feuds. This is
  about relationships, and not the arena or the clock.
- The notebook works out a go-between exactly when both friendships are known and real.
- A chat never makes a friend out to be an enemy, or an enemy a friend. Its words are only tested.

The proofs are about calls that return, so they don't rule out a panic. They stop short of the keys
and the screen, and rely on the check of the floor plan below. They share a few small helpers with
the code, such as which tile is next to which and whether an obstacle bars a step. Those are tested.

## What's checked at run time
- Each new floor plan is checked: its floors are whole, rooms meet only at their doors, and there's no
  way through a dressing room. The program would stop if one failed.
- Before an evening is offered, a stand-in manager wins it with 45 minutes to spare, and a manager who
  only waits fails to. The stand-in knows everything and can look ahead. That its actions win when
  they're typed, and that the screen offers only such evenings, is tested.

## What's only tested
- Every room can be reached, and there's a way round each door between halls.
- Which actions are allowed, how long each takes, and what the manager can reach.
- Whom a chat or a request goes to, and that everyone on a shared tile can be reached.
- That they promise the room that was chosen, and which habit follows.
- Habits, the pull of the urn, patience, what the manager learns, and who plays the show.
- The keys, the words and the screen, including which lines the log keeps when they don't all fit.

Tests also check the proved rules in their own way: routes against a slow, plain search, a musician
against a model of what they know, favours and promises against a ledger, whole evenings a tick at
a time, and evenings with `z` against twins in which those actions were never taken.

## The code
| In src/ | What it has |
|-|-|
| band | Relationships, and how a meeting is decided |
| arena, backstage, route | The floor plan; the doors, the urn and the manager; finding the way |
| habits, musician | What each musician wants, knows and does |
| game, notebook, refusal | One evening, what the manager has learned in it, and why an action is refused |
| floor_check | What a floor plan is checked for |
| game_rules, musician_rules, turn_rules, proofs/ | The terms that claims use, and the lemmas behind them |
| rehearsal | The stand-in manager |
| cast, story, scenes, event_log | Names and words, and which lines the log keeps |
| app, view, pages, map_view, stage_view, palette, main | The screen, the keys and taking back |
