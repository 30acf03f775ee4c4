# Reviews

## 2027-01-09, at b2e7fbd
**No bug was found.**

### What I tried
- I read all of the code and its claims, and played the built program on a terminal, in color and without. I looked at all five crypts, earned the stars of the first two, sank barrels and drowned.
- S twice, S beside ↓ and W, and S on an open barrel that draws 6. U after an escape, a drowning, a wait and a restart. Leaving an attempt for the menu and coming back.
- The pace, on screens from 80 by 24 to 480 by 135, with and without a key held down. An open cider barrel sank after 4.0 seconds each time.
- Resizing during play, down to no size at all. Ctrl-Z and `fg`, a hangup, pasted text, control keys, other kinds of terminal, and no terminal.
- 6,000 random keys in the built program, and 1,500 random attempts with waits in a test that isn't committed. There was no panic, no refusal cut short at 80 columns, no count below zero and no score above par.

### For the owner to decide
The program does what NOTES.md says in each of these, but a player could be hurt by it. Keys come at two a second, once the attempt is begun.

1. **A refusal's number isn't kept up to date, though the forecast beside it is.** In The Low Arch, press D four times, S and D. Once the hand is in, the screen says "Plugged.", "Your barrel rides 1 hand too high for the arch." and "W goes now", all at once. A player who believes the number presses S again, and the barrel is heavier for good. Should the number follow the barrel, or go once the move is allowed?
2. **A refused S leaves an open barrel to sink.** In The Buttery, press ↓, and then S at 4 seconds, when the barrel draws 6. It says "Another hand would sink this barrel.", which can be read as having stopped that, and the barrel sinks half a second later. The ticket asks for this. Should S plug it instead?
3. **A ↓ that's meant to stop an S pulls the stopper if it's late.** In The Buttery, press S, and ↓ a second later. The barrel has just plugged itself, so ↓ opens it with no number. The row warns of that, and it sinks unless ↓ is pressed again.
4. **A safe wait is safe only up to its move.** In The Well, press D, ↓, D and D. It says "W waits 1 s", and W takes him under the arch with the stopper still out. If nothing more is pressed, the barrel sinks about two seconds later and he drowns. Should the forecast warn of a stopper that's out?
5. **R and Q don't ask first.** R, which is next to F, drops the attempt, and U then says "Nothing to take back." Q twice ends the program, and with it every best score and star.

## 2027-01-09, at 68a7ad4
**One small bug was found.** It's in the words on the screen, and doesn't affect play or the score. Keys come at two a second, once the attempt is begun, unless a time is given.

### The bug
**"This barrel isn't roped." stays on the screen after that barrel has sunk.**
- Input: in The Buttery, press ↓ at 0.5 seconds and ↑ at 4. The barrel sinks at 4.5.
- The right answer: the refusal goes at 4.5 seconds. NOTES.md says that one shows until "the barrel that it names sinks". With S in place of ↑, "Another hand would sink this barrel." does go then.
- What it did: until 7 seconds, it showed "You're standing on stone." with "This barrel isn't roped." in the row below.

### What I tried
I read all of the code and the earlier tickets, and looked where the last review hadn't.
- All five stars in one run of the built program, with S and W, through to the menu's 22 of 22. I looked at 15 frames of that in color, three from each crypt.
- 600 random attempts that start partway through a walkthrough, so that they get to the later chambers, in a test that isn't committed. On about 100,000 screens it looked for text that's cut short or contradicts the game, a keeper or a stuck barrel out of view, and a hurry that goes on under water. It found the bug above, and the last point below.
- Two keys that meet: F during a refusal, W after a refusal has gone, and U during a wait.
- Slow terminals, the other encoding of the arrows, an arrow that arrives in two pieces, function keys, Shift, Ctrl and Alt, and bytes that aren't UTF-8.
- 40,000 moves in one attempt, and then U and R.

### For the owner to decide
The last review's five points still stand. These are new, and I don't count them as bugs.

1. **U during a wait also takes back the move before it.** In The Buttery, press →, ↑, ←, D four times and W, and then U while he's waiting. It says "Took back a paddle to the right." The ticket asks for this, but a player who only meant to call off the wait loses a good move, and the attempt's chance of a star. Should that U just return to when W was pressed?
2. **A refusal hides that the water is being hurried.** Press the same keys, with F in place of W and U. The water runs four times as fast at once, but "Time hurries by…" doesn't show until the refusal goes, about ten seconds of the game's time later. A refusal is just when a player would press F.
3. **The help names W when it does nothing.** Press the same keys up to the last D, and W more than three seconds later. The forecast has gone and the help says "W wait", but W does nothing and doesn't say why. He has to be refused again first.
4. **A slow terminal slows the whole game.** In full color at 80 by 24, it sends about 260 KB a second with no key pressed. An open cider barrel sank after 4.0 seconds on a terminal that took 1 MB a second, and after 9.7 on one that took 125 KB. README.md doesn't say that it needs a fast connection.
5. **Alt-Q ends the program from play, in one press.** It's read as Esc and then Q, so every best score and star goes without the menu being seen.
6. **"Nothing to take back." can outlast its truth.** Press U within a tenth of a second of the Enter that starts the water, with no move made. The words stay for three seconds of play, during which U does take back the time, and the chance of a star with it.
