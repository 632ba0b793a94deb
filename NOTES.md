# Notes

## Open questions
None.

## Rules that must always hold
1. A feud ends only when the pair meet with someone they both trust, and a peace is never undone.
2. The same people with the same relationships always have the same meeting, wherever and whenever
   it is. Enemies never share a room without a peace or a quarrel.
3. Every band can be reconciled, and no meeting that I arrange or bungle changes that.
4. Nobody walks through a wall. A musician takes the shortest route they know, and never goes through
   a door that I've closed or in on an enemy they can see, even to keep a promise.
5. Nobody is turned back by enemies for ever on the way to one habit or promise.
6. I can reach every room of every arena, and a dressing room is its owner's alone.
7. When an enemy in sight makes a musician wait or go the long way, I'm told who, and I'm never told
   of a feud that isn't real.
8. I can talk to every musician in my room, ask any who owes a favour or has a promise, and always
   read what they've just said to me.
9. The urn tempts nobody sooner than four minutes after their last coffee break.
10. Nobody does me a favour that they don't owe. I get five, and a peace earns me exactly one more if
    any go-between there owes none, and otherwise none.
11. Once a musician is in the room that they promised, they stay the full 15 minutes, unless I let
    them go or send them elsewhere, or a quarrel sends them home.
12. `z` takes back a whole action or changes nothing. After it, the evening plays on exactly as if I'd
    never taken that action, so a stay, a favour or a chat that's taken back doesn't count above.

## Other rules
### Meetings
- Any two musicians either trust each other or have a feud. At the start, trust links all five in a
  chain, in a random order. A peace turns a feud into trust, but needn't unlock a new feud.
- Everyone in one room is at a meeting, and a hall is a room. I don't count as present.
- A meeting is held each time someone comes in, so the go-between has to be there before the second
  of the pair. Musicians move one at a time, in the roster's order.
- A quarrel changes no relationship. I take everyone who had an enemy there back to their dressing
  room, whatever doors are closed, and they start their routine again. The rest stand still.
- The game is won as soon as the last feud ends. Otherwise the largest group who all trust each other
  plays the show.

### Me
- My step takes 3 seconds, or 6 with the urn, and a chat takes 30.
- I pass closed doors, can't take the urn into a dressing room, and reach a door or the urn from 2
  tiles away in the same room. Missing a door by one tile is a step sideways toward it.
- I always see where everyone is. A first chat reveals habits, and each later talk a single
  relationship. Seeing two people share a room, or one avoid another, reveals theirs too.
- Nothing is saved. On a terminal that's too small, `q` quits at once, without asking.

### Routes and waiting
- A musician sees their own room, the rooms behind its propped doors, and the doors of all those.
  They know the floor plan and where the urn is, and remember each door as they last saw it.
- A route is kept until it's blocked, the goal moves, the musician learns that a door was closed or
  opened, or they see that an enemy has left a room that they were avoiding. They remember an unseen
  enemy only for that route, so they can turn back and forth between two enemies.
- Their turns are counted from the one in which an enemy first makes them leave a route, as turn 1.
  If one does so in turn 80 or later, they give up at once, with no roadie. The count ends only when
  they're in the room that they want in a turn of theirs, take up any habit or promise afresh, or are
  sent home. It goes on through a wait, a roadie or a move of the urn.
- With no route, they wait for 8 minutes, counting the turn in which they find that there's none. A
  wait that begins on giving up is one turn longer. Then a roadie opens the doors on their way that
  they know to be closed. If an enemy would block every way even so, they give up.
- "Can't get to" stays in the roster until that musician's next turn, even if the way has cleared.
- A stay is counted from arrival. Stays and waits are counted in the musician's own turns, so they
  stop for a quarrel and for their chat.

### Coffee
- A coffee drinker who sees the urn skips to that habit, unless they have a promise or their last
  break ended under 40 of their own turns ago. Giving up on coffee, a quarrel on the way to it, or
  making a promise ends a break too. A break runs down only while the urn is put down.
- "Off coffee" in the notes means only that the urn doesn't tempt them. They may still drink by habit.

### Favours and promises
- `t` and `a` go to the tile of the nearest musician in my room, and of two as near, the first in the
  roster. There `t` takes anyone I've never talked to, in roster order, and then whoever I chatted with
  longest ago. `a` takes whoever I chatted with last.
- `a` is refused if nobody's there, or else if I've talked to nobody on that tile, when it names the
  one whom `t` would reach, or else if they owe no favour and have no promise to keep.
- Its list offers the seven rooms that aren't halls or dressing rooms, in the map's reading order, if
  they owe a favour, and letting them go if they have a promise. It stops the clock, which stays
  stopped if I cancel. Only its own keys work while it's open.
- A choice takes effect at once, and counts as a chat in which they tell me nothing new. Choosing a
  room replaces their habit, or any promise even for the same room, with fresh time and patience.
- Someone whom I ask or let go chooses their route in their first turn after the chat, and until then
  isn't shown to have one or to be cut off. If they were bound for that room already, they keep their
  route, or their wait.
- When a promise's stay is up, they give up on the way or I let them go, they take up the habit after
  the one that they dropped. If that's the room that they gave up on, they wait for it again. However
  a promise ends, I don't get its favour back.
- Nobody owes more than one favour. A peace thanks its first go-between in the roster, who owes me one
  again, even if the peace cut short the chat in which I spent theirs. If they owe one already, the
  first other one there who owes none owes it, and only then the line adds "Kit owes you a favour."

### The log
- It names an enemy whenever a musician leaves a route because of them. It also names one when a
  musician chooses a route, and the enemies in sight make it longer than it would be, or leave none
  where there would be one. Closed doors count in that, unless a roadie has been called. It names the
  enemy in the first room that they shun on the way that they'd otherwise take, and of several there,
  the first in the roster. It says that a musician avoids someone at no other time.
- Except on leaving a route, an enemy isn't named again while the musician goes on waiting for them
  or going round them, even after the urn moves or they give up on one habit for the next. That ends
  when they get to the room that they want, are sent home, or choose a route with that enemy out of
  sight or no longer in the way. If another enemy comes to be the first in the way, they're named
  too: at once during a wait, and on a detour when a route is next chosen.
- Until my first chat with a musician, it names nothing that they want but the urn. It says when they
  walk into a room that they promised, but not if they were there already.
- When a stay ends and what they want next is in the same room, it says "Finn is staying put.",
  whether or not we've talked. If the urn tempts them in that turn, only the urn's line appears.
- It doesn't repeat its last line, but Space still stops for news that's in the same words.
- It can't be scrolled, and has four lines on the smallest screen. If an action brings more than fit,
  it keeps a chat's words, then each "sees" line that revealed a feud, newest first, and then the
  newest others. They're shown in the order in which they happened, also after Enter closes a meeting,
  until a later action adds a line. A line reveals a feud only if nothing had yet, even earlier in the
  same action. The roster marks every feud, whether or not its line fits.
- If the evening ends during a chat, its words are shown under the stage.

### Taking back
- An action is a step, `p`, `c`, `u`, `t`, a choice from the list, `.`, or one run of Space, however it
  stopped. A key that stops a run and takes time is an action of its own. What took no time isn't one:
  a refusal, a cancelled list, another page, or a Space that's stopped before the clock moves, even by `z`.
- `z` puts back everything in the evening, including my notes, whose turn it is to talk, the log and
  the count of quarrels. It takes no time, and leaves the clock stopped even if it's refused. "Taken
  back." shows where a refusal would, and for as long.
- It's refused with "There's nothing you can take back." until the first action of a try, and after a
  `z` or a peace in any room until the next action. It does nothing in the list, on another page, at
  the show, or until Enter has closed a meeting.
