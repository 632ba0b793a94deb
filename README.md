# Five Separate Dressing Rooms

This is a game for the terminal. You manage a band that hasn't spoken in twenty years, and the show
starts in two hours. You walk about backstage and learn who trusts whom. Then you use the doors, the
coffee urn and a few favours to keep enemies apart, until you can bring them together with someone
they both trust.

## Building it
You need Stet, and a UTF-8 terminal of at least 79 columns by 24 rows.

    stet build
    tmp/main             # a new band and arena
    tmp/main --seed 5    # the same ones every time

## How to play
There are six feuds, and you win by ending them all before the show. A feud ends when the pair are in
a room with someone they both trust, who is their go-between, and no other feud is in there. Any other
meeting of enemies is a quarrel, which costs five minutes. Time passes only as you act.

| Key | What it does |
|-|-|
| arrows, or h j k l | You walk. You're the `@`, and each musician is their initial. |
| t | You talk to the nearest musician in your room. You learn something, and they stand still. |
| a | You ask them a favour, once you've talked. 1 to 7 choose a room for them to wait in, 0 lets them go, and Esc cancels. |
| u | You lift or put down the urn, `u`. Four of the five will follow it once they've seen it. |
| p | You prop the highlighted door, `/`, so that it can be seen through. A second press lets it swing, `▒`. |
| c | You close it, `#`, so that musicians go round or wait. A second press lets it swing. |
| Space, or . | You wait until something happens, or for a moment. |
| z | You take back your last action, or a whole run of Space. It goes back only one, and not if a peace was made anywhere meanwhile or the evening has ended. |
| n, ?, q | These show your notes, show the help, and quit. |

Nobody walks in on an enemy they can see. So a propped door keeps two people apart, and a swinging
one lets you bring them together. Someone who can't get where they're going puts up with it for about
8 minutes. Then they have a roadie open the doors, or give up and go on to their next habit.

Under the map is the roster, which shows the trust, `♥`, and the feuds, `×`, that you've found out
about. Each musician starts out owing you one favour, `★`, and a peace can earn you another. Someone
who promises to wait in a room makes their own way there, ignores the urn and stays for 15 minutes.

If several musicians share a tile, press `t` until the one you want answers, and then `a` to ask them.

## A first peace
Run `tmp/main --seed 31`, and press Enter to close the help. In this band, Cleo and Lola have a feud,
and both of them trust Sid. These keys ask all three to wait in the Dock.

| Type | What happens | The clock then shows |
|-|-|-|
| `jjjjjj` | You walk down to Lola's dressing room. | 1:59:42 |
| `t` | Lola says, "My room, then Stage, then coffee." | 1:59:12 |
| `a4` | Lola says, "Dock? All right, I'll wait there." Her `★` goes. | 1:58:42 |
| `kkllllllklllk` | You walk up to Sid's room. | 1:58:03 |
| `ta4` | Sid promises too. | 1:57:03 |
| `jjjj` | You walk down to Cleo's room. | 1:56:51 |
| `ta4` | Cleo promises, while Lola and Sid get to the Dock. | 1:55:51 |
| Space | The clock runs until Cleo walks in on them. | 1:54:42 |

The Dock fills with hearts, and this appears under the map:

    ╭ Peace: Dock ────────────────────────────────────────────────────────────────╮
    │ Cleo and Lola freeze. Sid, whom they both trust, asks what really happened  │
    │ with the van. It turns out that the van was towed. Twenty years, over that. │
    │                                                                             │
    │ Cleo and Lola now trust each other, so either can be the other's            │
    │ go-between.                                                                 │

Press Enter to go on. Five feuds are left, and Sid owes you a favour again.

## What's proved
`stet prove` proves these rules for every game. The proofs don't rule out a panic, and they stop short
of the keys and the screen.

These hold after every action:
- A meeting is decided by exactly who is in the room and how they get on.
- A feud ends only with a go-between in the room, and a friendship is never lost.
- Leaving aside the arena and the clock, some order of meetings would still end all of the feuds.
- Enemies are never left in a room together, and no musician is in another's dressing room.
- No meeting happens in a room whose doors are all propped or closed.
- A musician takes one step at most, or five during a chat, unless a quarrel sends them home.
- No musician steps through a wall or a closed door. Only you or a roadie can change a door.
- Nobody makes a promise without spending a favour that they owe. Only a peace earns another.
- A peace earns exactly one favour if any go-between there owes none, and otherwise none.
- A promise ends early only if they give up, a quarrel sends them home, or you ask something else.
- A chat never takes a friend for an enemy or the reverse, and the notebook's go-betweens are real.
- Nobody is reported to avoid a friend.
- An action that's refused changes nothing, and any other takes time.
- `z` puts the game and the log back by one whole action, or changes neither. It never undoes a peace.

These hold for each turn that a musician takes, which is a move of six seconds:
- They never walk in on an enemy whom they can see.
- Each route that they choose is a shortest one that they know of, and they keep it until it's blocked,
  their goal moves, or they get news of a door or an enemy.
- If enemies make them wait or go a longer way, one in sight is named, then or earlier in that delay.
- They give up an errand if they're turned back in the 80th turn or later, counting from the first time.
- A roadie opens no door that isn't on their route.
- The urn doesn't tempt them during a promise, or within four minutes of a coffee break.
- They're reported to set off only if they want another room, and to arrive only when they do.

## What's checked as it runs
- Each floor plan is checked for whole floors, rooms that meet only at doors, and no way through a
  dressing room. The program would stop if one failed, and the proofs rely on that.
- Before an evening is offered, a stand-in manager wins it with 45 minutes to spare, and a manager who
  only waits fails to. The stand-in knows everything and can look ahead.

## What's only tested
`stet test` tests these, and tries the proved rules again on whole evenings and against plain models.
- Every room can be reached, and the stand-in's actions win when they're typed.
- Each key does what the help says, takes as long as it should, and reaches the right door or musician.
- Musicians get their turns, follow their habits and the urn, and wait as long as they should.
- They promise the room that you chose, and don't leave it or give up once they're there.
- The count of being turned back starts afresh with a promise, the urn, being let go or a quarrel.
- The enemy who's named is the one who is really in the way, and isn't named again and again.
- You learn what you should from chats and from watching, and the right musicians play the show.
- Each Space begins a new action for `z`, and the list of favours and the other pages don't count as one.
- The words and the screen are right, reports reach the log, and it keeps the right lines when they
  don't all fit.
- The small helpers that the proofs share with the code, such as which tile is next to which, are right.

## The code
NOTES.md has the finer rules. Most files in src/ have their tests beside them, in a .tests file.

| In src/ | What it has |
|-|-|
| band | Relationships, and how a meeting is decided |
| arena, floor_check, backstage, route | The floor plan and its check; the doors, the urn and the manager; finding the way |
| habits, musician | What each musician wants, knows and does |
| game, notebook, refusal | One evening, what the manager has learned in it, and why an action is refused |
| game_rules, musician_rules, turn_rules, proofs/ | The terms that claims use, and the lemmas behind them |
| rehearsal | The stand-in manager |
| cast, story, scenes, event_log | Names and words, and which lines the log keeps |
| app, view, pages, map_view, stage_view, palette, main | The screen, the keys and taking back |
| player.tests, favours.tests | Helpers for tests that press keys and read the screen, and such tests of favours |
