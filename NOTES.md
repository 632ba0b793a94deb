# Notes

## Open questions
- **Does every peace have to unlock a feud that was locked?** That can't hold to the end, since with
  two feuds left both already have a go-between. Here a peace turns a feud into trust, so that each
  of the pair can vouch for the other. Half of the feuds start with no go-between, and the first
  peace always gives one of them one.
- **Is the route chosen afresh at every step?** No. Someone who turned away from an enemy would turn
  back as soon as the enemy was out of sight. A route is the shortest when it's chosen, and is kept
  until it's blocked, the goal moves, or the musician learns that a door was closed or opened.
- **Does "an order that works" include the arena and the clock?** It's taken to. An evening is offered
  only if it can be won from its start with 45 minutes to spare, and isn't won by doing nothing.

## Rules that must always hold
1. A feud ends only when the pair meet with someone they both trust, and a peace is never undone.
2. The same people with the same relationships always have the same meeting, wherever and whenever
   it is. Enemies never share a room without a peace or a quarrel.
3. Every band can be reconciled, and no meeting that I arrange or bungle changes that.
4. A musician takes the shortest route they know, and never walks in on an enemy they can see.
5. Nobody walks through a wall, and no musician through a door that I've closed.
6. I can reach every room of every arena, and a dressing room is its owner's alone.
