# Reviews

## 2027-01-09, after `z` was added
I found two small bugs, and none in `z`. The gaps under "For the owner to decide" matter more.

Each input is on 79 by 24 and begins with Enter. "k×4" is k four times, and the spaces aren't keys.
I saw each one in the built program, on a terminal.

### What I tried
- Starting about 30,000 seeds, from both ends of the range. None panicked or took a second. No seed
  under a million gives the same seed again on `b`. Bad `--seed` values, and having no terminal, get a
  clear message.
- 91,000 whole evenings on 7,000 seeds, of random errands with doors, the urn, chats and favours.
  Nobody left a room that they'd promised to wait in or gave up in it, no roster row was too wide, and
  nothing panicked.
- 60 evenings of random keys against a model of `z`, with about 15,000 actions taken back. They had
  keys that interrupt Space, open lists and pages, and a terminal that shrinks and grows again. I also
  pressed keys in the very tick in which Space runs into a quarrel. All of that was right.

### Bugs
1. **The roster says that someone can't get to coffee while they're in the room with the urn.**
   - Input: `--seed 2310`, then `lkk l×7 .. l×4 .×46 h×10 jhjhhullkk l×14 j h×5 jj h×5 . h×8 khhk t×9
     .×44 khjhhh.k l×4`, and Enter to close the peace. It's 1:43:54, and I've just carried the urn
     into the Tunnel, where Tam is.
   - Right: "Following the urn", since nothing is between Tam and it.
   - Seen: "Can't get to coffee; will wait 7m". It's still there after `t` and `.`, at 1:43:21, and
     comes right at 1:43:18. It's rare, and only the words are wrong.
2. **A wait that begins when a musician gives up on something else is one turn too long.**
   - Input: `--seed 992`, then Space 14 times, with Enter to close the quarrel. Mick gives up at
     1:27:42, and has no route to his next habit either.
   - Right: he gives up again at 1:19:48. NOTES.md has the 8 minutes count the turn in which he finds
     that there's no route, as they do in his first wait, from 1:35:36 to 1:27:42.
   - Seen: he gives up at 1:19:42, six seconds late.

### For the owner to decide
NOTES.md allows each of these, but they can hurt a player.
1. **Turning back and forth can stall most of the band until the show, and waste a favour.** NOTES.md
   says only that someone does it now and then.
   - Input: `--seed 1869`, then `hhkkkhkk h×6 p .×213`, Enter, `.×184`, Enter, `.×168 t a 4`. Finn
     promises to wait in Press, and it's 1:20:00.
   - Seen: Effie steps in and out of one door every six seconds, and Finn, Juno and later Wren turn
     round each time. Space stops after every turn, so it's no use for waiting. If I only wait, Finn is
     still in the Lounge at 0:03:36, "Off to Press, as promised", and has never given up.
   - In about 1 in 10,000 of the random evenings, someone did this for over 12 minutes. Should turning
     back count toward the 8 minutes of patience?
2. **A peace between other people stops `z` from taking back a wrong digit,** which is what the ticket
   wanted it for. This bears on the first open question in NOTES.md.
   - Input: `--seed 4706`, then `jhhhjhhjj h×4 jhck l×10 jlljta4kk h×19 jhhhjta6 .×37 kk l×4 jljt`,
     then `a 6`, Enter and `z`.
   - Seen: Juno and Zed make peace in another room during my chat with Ada. `z` says "There's nothing
     you can take back.", without saying why, and Ada's favour stays spent.
3. **The line that names an enemy can be pushed out of the log before it's ever shown,** though rule 7
   says that I'm told who.
   - Input: `--seed 226`, then `hu .×44 jj l×4 jj h×18 jjjp h×8 k .×30 kk l×21 j l×5 .k h×23 kht`.
   - Seen: during that chat, Gil and Kit each turn away from Cleo, which is the first sign of either
     feud. The log shows neither line, and has "Mick sees Tam, and won't go that way." twice. The
     roster does gain the `×` marks. A single `.` can also bring more than four lines.

## 2027-01-09, a second look at the same code
I found one bug that gets in a player's way, and two in the words. The findings above still stand.
Inputs are written as above, and I saw each one in the built program, on a terminal.

### What I tried
- The screen, at 79 by 24, through 18,000 scripted evenings on 3,000 seeds, of which about 1,600 were
  won. No meeting, notebook, roster row or show was cut off, every door was drawn as it stood, and
  every musician was drawn in their room. I also compared some of the words with what musicians did.
- The terminal: Ctrl-Z and `fg` during Space, Ctrl-C, four signals, closing it, sizes from 1 by 1 to
  1000 by 1000, `NO_COLOR`, pasted text, the mouse wheel, and 20,000 keys in two seconds. All were fine.
- `r` gives the same start again, and so does `--seed` with the number that's shown after `b`. From
  seed 93766, `b` goes round just four bands, but no other seeds under a million loop within five.

### Bugs
1. **When two musicians wait on one tile, I can't talk to the later one in the roster, or ask them
   anything.**
   - Input: `--seed 2940`, then `kkkhkc.jj h×16 k h×6 klta2hj l×4 kta2jj l×9 k l×6 kkt jjj h×5`. It's
     1:54:03. Wren and Vic have both promised to wait in Dock, and have stopped in the Gallery because
     its door is closed. The map shows `WV@`. Now press `a`, or `t`.
   - Right: Vic, whom the map shows nearest, or at least some way to reach Vic. README.md says that I
     talk to the nearest musician in my room, and that I can let one go. No rule covers a tie.
   - Seen: `t` talks to Wren, and `a` offers only "Let Wren go". It's Wren from above, from below and
     on their own tile too, and still at 1:49:00. So I can't let Vic go while they both wait.
   - It needs no favours or doors: on seed 1073, `.×336` leaves Mick and Vic waiting on one tile. In
     about 1 in 20 of the evenings, two shared a tile with over five minutes each left to wait.
2. **The log says that someone is on the move when they're staying where they are.**
   - Input: `--seed 35`, then Space four times. It's 1:48:30. Finn has finished his coffee in Catering,
     and his next habit is Catering.
   - Right: words that don't say that he's leaving, since I time meetings by that line.
   - Seen: Space stops for "Finn is on the move." He doesn't take a step, and is on the same tile at
     1:38:12. After a chat it's "Effie sets off for Catering." beside "At Catering for 10m" (seed 123,
     `.×176`, Enter, `kklklllklta7a0 .×135`). It comes up on about 1 seed in 7 if I only wait.
3. **The notes say that someone is off coffee while they're drinking it.**
   - Input: `--seed 1786`, then `.×178`, Enter, `j×8 lta1a0 .×13`, and `n`. It's 1:43:30. A quarrel ended
     Sid's coffee break, and letting him go from a promise made coffee his next habit.
   - Right: the two pages agree. Rule 9 is only about being tempted, so he may well drink.
   - Seen: the roster says "Drinking coffee for 5m", and the notes say "Off coffee for 3m."

### For the owner to decide
NOTES.md allows each of these, but they can hurt a player.
1. **A peace can earn no favour, though a go-between who spent theirs is in the room.** If two could be
   the go-between, the first in the roster is thanked, and no page says so.
   - Input: `--seed 1863`, then `hullkk l×4 p l×6 plklp.p.llp.p .×5 jllp l×8 pljp.p .×11`, Enter,
     `.k h×21 k...`, Enter, `p .×79 p...`, Enter, `uta5jljjjlta5hkhhkhhta5 .×14`, Enter, `.l`, Enter.
   - Seen: Cleo and Gil make peace at 1:39:00, and both trust Dex and Kit. Kit is there on a promise,
     and has no `★`. The thanks go to Dex, who has one already, so I gain nothing.
   - It came up in about 1 in 100 of the evenings. Should the thanks go to one who owes no favour?
2. **Someone can give up on a room, and at once wait 8 more minutes for the same room,** if the room
   that they promised is also their next habit.
   - Input: `--seed 1929`, then `jjhjjljjj l×8 p.khh k×4 lta7hjj h×20 jhhhjjjhta7kklkk l×4 j l×5 jjhhta7
     .×101 kllkk h×6 k h×5 kc .×79`.
   - Seen: at 1:43:12 the log says "Tam is tired of waiting, and gives up on Dock.", and Tam's row says
     "Can't get to Dock; will wait 8m". Should that habit be skipped?
3. **On a terminal that's too small, `q` ends the evening without asking,** and without showing the
   seed, so a random band can't be met again.
   - Input: any seed, then `kk`, shrink the terminal to 70 by 24, and press `q`. The screen does say
     "press q to quit", but everywhere else during an evening that key asks first.
