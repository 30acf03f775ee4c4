# Reviews

## 2027-01-09, at b2e7fbd
**No bug was found.**

### What I tried
- I read all of the code and its claims, and played the built program on a terminal, in color and without. I looked at all five crypts, earned the stars of the first two, sank barrels and drowned.
- S twice, S beside ↓ and W, and S on an open barrel that draws 6. U after an escape, a drowning, a wait and a restart. Leaving an attempt for the menu and coming back.
- The pace, on screens from 80 by 24 to 480 by 135, with and without a key held down. An open cider barrel sank after 4.0 seconds each time.
- Resizing during play, down to no size at all. Ctrl-Z and `fg`, a hangup, pasted text, control keys, other kinds of terminal, and no terminal.
- 6,000 random keys in the built program, and 1,500 random attempts with waits in a test that isn't committed. There was no panic, no refusal cut short at 80 columns, no count below zero and no score above par.

### For the owner to decide
The program does what NOTES.md says in each of these, but a player could be hurt by it. Keys come at two a second, once the attempt is begun.

1. **A refusal's number isn't kept up to date, though the forecast beside it is.** In The Low Arch, press D four times, S and D. Once the hand is in, the screen says "Plugged.", "Your barrel rides 1 hand too high for the arch." and "W goes now", all at once. A player who believes the number presses S again, and the barrel is heavier for good. Should the number follow the barrel, or go once the move is allowed?
2. **A refused S leaves an open barrel to sink.** In The Buttery, press ↓, and then S at 4 seconds, when the barrel draws 6. It says "Another hand would sink this barrel.", which can be read as having stopped that, and the barrel sinks half a second later. The ticket asks for this. Should S plug it instead?
3. **A ↓ that's meant to stop an S pulls the stopper if it's late.** In The Buttery, press S, and ↓ a second later. The barrel has just plugged itself, so ↓ opens it with no number. The row warns of that, and it sinks unless ↓ is pressed again.
4. **A safe wait is safe only up to its move.** In The Well, press D, ↓, D and D. It says "W waits 1 s", and W takes him under the arch with the stopper still out. If nothing more is pressed, the barrel sinks about two seconds later and he drowns. Should the forecast warn of a stopper that's out?
5. **R and Q don't ask first.** R, which is next to F, drops the attempt, and U then says "Nothing to take back." Q twice ends the program, and with it every best score and star.
