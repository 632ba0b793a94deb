# Notes

## Open questions
None.

## Rules that must always hold
1. A feud ends only when the pair meet with someone they both trust, and a peace is never undone,
   even by `z`.
2. The same people with the same relationships always have the same meeting, wherever and whenever
   it is. Enemies never share a room without a peace or a quarrel.
3. Every band can be reconciled, and no meeting that I arrange or bungle changes that.
4. A musician takes the shortest route they know, and never walks in on an enemy they can see.
5. Nobody walks through a wall, and no musician through a door that I've closed.
6. I can reach every room of every arena, and a dressing room is its owner's alone.
7. When an enemy in sight makes a musician wait or go the long way, I'm told who, and I'm never told
   of a feud that isn't real.
8. I can always read what a musician has just said to me.
9. The urn tempts nobody sooner than four minutes after their last coffee break.
10. Once a musician is in the room that they promised, they stay the full 15 minutes, unless I let
    them go or send them elsewhere, or a quarrel sends them home.
11. Nobody does me a favour that they don't owe, so I get five, and at most one more for each peace.
12. A promise never takes anyone through a closed door, or in on an enemy whom they can see.
13. `z` takes back a whole action or changes nothing. After it, the evening plays on exactly as if I'd
    never taken that action, so a stay, a favour or a chat that's taken back doesn't count above.
14. If I never press `z`, it makes no difference to how any seed plays.
15. Nobody is turned back by enemies for ever on the way to one habit or promise.
16. I can talk to every musician in my room, and ask any who owes a favour or has a promise.
17. A peace earns me exactly one favour if any go-between there owes none, and otherwise none.

## Other rules
- Any two musicians either trust each other or have a feud. At the start, trust links all five in a
  chain, in a random order, and the other six pairs have feuds.
- A peace turns a feud into trust, so that each of the pair can vouch for the other. There is always a
  next peace to make, but a peace needn't unlock a new feud.
- An order that works includes the arena and the clock. An evening is offered only if it can be won
  from its start with 45 minutes to spare, and isn't won by doing nothing.
- Those in one room are at a meeting, and a hall is a room. The manager doesn't count as present.
- A meeting is held each time someone comes in, so the go-between has to be there before the second
  of the pair. Musicians move one at a time, in the roster's order.
- A quarrel changes no relationship. The manager takes everyone who had an enemy there back to their
  dressing room, whatever doors are closed, and they start their routine again. The rest stand still.
- A musician sees their own room, the rooms behind its propped doors, and the doors of all those.
  They know the floor plan and where the urn is, and remember each door as they last saw it.
- A route is the shortest when it's chosen. It's kept until it's blocked, the goal moves, the musician
  learns that a door was closed or opened, or they see that an enemy has left a room that they were
  avoiding.
- A musician remembers an unseen enemy only for the route that they're on. So now and then someone
  turns back and forth between two enemies.
- A musician's turns are counted from the one in which an enemy first makes them leave a route, as
  turn 1. If one does so in turn 80 or later, they give up at once, as after a wait, with no roadie.
  The count ends only when they're in the room that they want in a turn of theirs, take up any habit
  or promise afresh, or are sent home. It goes on through a wait, a roadie or a move of the urn.
- With no route, a musician waits for 8 minutes, counting the turn in which they find that there's
  none. Then a roadie opens the doors on their way that they know to be closed, and no others. If an
  enemy would block every way even so, they give up and go on to their next habit. A wait that begins
  on giving up is one turn longer. They wait again even if that habit is the room that they'd promised.
- "Can't get to" stays in the roster until that musician's next turn, even if the way has cleared.
- "Off coffee" in the notes means only that the urn doesn't tempt them. They may still drink by habit.
- The log names an enemy whenever a musician leaves a route because of them. It also names one when a
  musician chooses a route, for any reason, and the enemies in sight make it longer than it would be,
  or leave none where there would be one. That's the enemy in the first room that they shun on the
  way that they'd otherwise take, and of several there, the first in the roster.
- An enemy who costs no step isn't named, unless a route is left because of them, and nor is one
  where closed doors would leave no way anyhow. Once a roadie is called, closed doors don't count.
- Except on leaving a route, an enemy isn't named again while the musician goes on waiting for them
  or going round them, even after the urn moves or they give up on one habit for the next. That ends
  when they get to the room that they want, are sent home, or choose a route with that enemy out of
  sight or no longer in the way. If another enemy comes to be the first in the way, they're named
  too: at once during a wait, and on a detour when a route is next chosen.
- A coffee drinker who sees the urn skips to that habit, unless their last coffee break ended under 4
  minutes ago, which is 40 of their own turns, or they have a promise to keep. Giving up on coffee, a
  quarrel on the way to it, or making a promise ends a break too. A stay is counted from arrival, and
  coffee only while the urn is put down.
- A musician's waits are counted in their own turns, so they stop for a quarrel and for their chat.
- Each musician starts owing me one favour, and never owes more. After a peace, the go-between whom
  the log thanks owes me one again, even if the peace cuts short the chat in which I spent theirs.
- The first go-between in the roster is thanked. If they owe a favour already, it's owed instead by the
  first other one there who owes none, and only then the peace's line adds "Kit owes you a favour."
- `t` and `a` go to the tile of the nearest musician in my room, and of two as near, the first in the
  roster. There `t` takes anyone I've never talked to, in roster order, and then whoever I chatted with
  longest ago. `a` takes whoever I chatted with last. A request counts as a chat.
- `a` is refused if nobody's there, or else if I've talked to nobody on that tile, when it names the
  one whom `t` would reach, or else if they owe no favour and have no promise to keep.
- The list offers the seven rooms that aren't halls or dressing rooms, in the map's reading order, if
  they owe a favour, and letting them go if they have a promise. It stops the clock, which stays
  stopped if I cancel. Only its own keys work while it's open.
- A choice takes effect at once, and is a chat in which they tell me nothing new. Choosing a room
  spends the favour, and replaces any promise with fresh time and patience, even for the same room.
- A musician with a promise drops their habit, goes to the room as they would for a habit, and stays
  for 15 minutes. The log says when they walk in, but not if they were there already.
- Someone whom I ask or let go chooses their route in their first turn after the chat, and until then
  isn't shown to have one or to be cut off. If they were bound for that room already, their goal
  hasn't moved, so they keep their route, or their wait.
- A promise ends when the stay is up, they give up on the way or I let them go, and they then take up
  the habit after the one that they dropped. It also ends if a quarrel sends them home. I never get
  that favour back.
- The manager's step takes 3 seconds, or 6 with the urn, and a musician's takes 6. A chat takes 30. An
  action that's refused takes none.
- The manager passes closed doors, can't take the urn into a dressing room, and reaches a door or the
  urn from 2 tiles away in the same room. Missing a door by one tile is a step sideways toward it.
- The player always sees where everyone is. A first chat reveals habits, and each later talk a single
  relationship. Seeing two people share a room, or one avoid another, reveals theirs too. Until the
  first chat, the log names nothing that a musician wants but the urn.
- When a stay ends and what they want next is in the same room, the log says "Finn is staying put.",
  whether or not we've talked. If the urn tempts them in that turn, only the urn's line appears.
- The log doesn't repeat its last line, but Space still stops for news that's in the same words. It
  can't be scrolled, and has four lines on the smallest screen.
- When one action brings more lines than fit, the log keeps a chat's words, then each "sees" line that
  revealed a feud, newest first, and then the newest others. They're shown in the order in which they
  happened, also after Enter closes a meeting. A later action's line may push them out.
- A line reveals a feud only if nothing had yet, even earlier in the same action, such as its chat.
- If the evening ends during a chat, its words are shown under the stage.
- `z` puts back the clock, everyone's places and plans, the doors, the urn, favours, my notes, whose turn
  it is to talk, the log and the count of quarrels. It takes no time, and leaves the clock stopped even
  if it's refused.
- An action is a step, `p`, `c`, `u`, `t`, a choice from the list, `.`, or one run of Space, however it
  stopped. A key that stops a run and takes time is an action of its own.
- What took no time isn't an action: a refusal, a cancelled list, another page, or a Space that's
  stopped before the clock moves. If `z` itself stops such a Space, it takes back the action before.
- "Taken back." shows where a refusal would, and for as long. `z` is refused with "There's nothing you
  can take back." until the first action of a try, and after a `z` or a peace until the next action.
  That's a peace in any room, even one that the action had nothing to do with.
- `z` does nothing in the list, on another page, at the show, or until Enter has closed a meeting. So
  an action that ends the evening can't be taken back.
- The game is won as soon as the last feud ends. Otherwise the largest group who all trust each other
  plays the show. Nothing is saved.
- On a terminal that's too small, `q` quits at once, without asking.
