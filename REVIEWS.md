# Reviews

## 2027-01-09, after `z` was added
I found two small bugs, and none in `z`. The gaps under "For the owner to decide" matter more.

Each input is on 79 by 24 and begins with Enter. "k×4" is k four times, and the spaces aren't keys.
I saw each one in the built program, on a terminal.

### What I tried
- Starting about 30,000 seeds, from both ends of the range. None panicked or took a second. No seed
  under a million gives the same seed again on `b`. Bad `--seed` values, and having no terminal, get a
  clear message.
- 91,000 whole evenings on 7,000 seeds, of random errands with doors, the urn, chats and favours.
  Nobody left a room that they'd promised to wait in or gave up in it, no roster row was too wide, and
  nothing panicked.
- 60 evenings of random keys against a model of `z`, with about 15,000 actions taken back. They had
  keys that interrupt Space, open lists and pages, and a terminal that shrinks and grows again. I also
  pressed keys in the very tick in which Space runs into a quarrel. All of that was right.

### Bugs
1. **The roster says that someone can't get to coffee while they're in the room with the urn.**
   - Input: `--seed 2310`, then `lkk l×7 .. l×4 .×46 h×10 jhjhhullkk l×14 j h×5 jj h×5 . h×8 khhk t×9
     .×44 khjhhh.k l×4`, and Enter to close the peace. It's 1:43:54, and I've just carried the urn
     into the Tunnel, where Tam is.
   - Right: "Following the urn", since nothing is between Tam and it.
   - Seen: "Can't get to coffee; will wait 7m". It's still there after `t` and `.`, at 1:43:21, and
     comes right at 1:43:18. It's rare, and only the words are wrong.
2. **A wait that begins when a musician gives up on something else is one turn too long.**
   - Input: `--seed 992`, then Space 14 times, with Enter to close the quarrel. Mick gives up at
     1:27:42, and has no route to his next habit either.
   - Right: he gives up again at 1:19:48. NOTES.md has the 8 minutes count the turn in which he finds
     that there's no route, as they do in his first wait, from 1:35:36 to 1:27:42.
   - Seen: he gives up at 1:19:42, six seconds late.

### For the owner to decide
NOTES.md allows each of these, but they can hurt a player.
1. **Turning back and forth can stall most of the band until the show, and waste a favour.** NOTES.md
   says only that someone does it now and then.
   - Input: `--seed 1869`, then `hhkkkhkk h×6 p .×213`, Enter, `.×184`, Enter, `.×168 t a 4`. Finn
     promises to wait in Press, and it's 1:20:00.
   - Seen: Effie steps in and out of one door every six seconds, and Finn, Juno and later Wren turn
     round each time. Space stops after every turn, so it's no use for waiting. If I only wait, Finn is
     still in the Lounge at 0:03:36, "Off to Press, as promised", and has never given up.
   - In about 1 in 10,000 of the random evenings, someone did this for over 12 minutes. Should turning
     back count toward the 8 minutes of patience?
2. **A peace between other people stops `z` from taking back a wrong digit,** which is what the ticket
   wanted it for. This bears on the first open question in NOTES.md.
   - Input: `--seed 4706`, then `jhhhjhhjj h×4 jhck l×10 jlljta4kk h×19 jhhhjta6 .×37 kk l×4 jljt`,
     then `a 6`, Enter and `z`.
   - Seen: Juno and Zed make peace in another room during my chat with Ada. `z` says "There's nothing
     you can take back.", without saying why, and Ada's favour stays spent.
3. **The line that names an enemy can be pushed out of the log before it's ever shown,** though rule 7
   says that I'm told who.
   - Input: `--seed 226`, then `hu .×44 jj l×4 jj h×18 jjjp h×8 k .×30 kk l×21 j l×5 .k h×23 kht`.
   - Seen: during that chat, Gil and Kit each turn away from Cleo, which is the first sign of either
     feud. The log shows neither line, and has "Mick sees Tam, and won't go that way." twice. The
     roster does gain the `×` marks. A single `.` can also bring more than four lines.
