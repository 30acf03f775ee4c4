# Notes

## Open questions about the spec
None.

## Rules that must always hold
1. No water disappears, and none appears but what the spring pours in. It's counted in whole units.
2. Water gets into a new chamber only over a sill or through an opening.
3. A barrel's floating height follows from what's in it and who's on it, and from nothing that happened before.
4. As time runs forward, a barrel takes on water only while its stopper is out, and never gets lighter again. One that's set to fill never draws more than its goal, so S never sinks a barrel.
5. Nothing passes through stone or is drawn over it, and no barrel passes through another.
6. My score is the barrels that I brought out, and nothing if I didn't get out myself.
7. Every crypt can be escaped with its par of barrels, at a human pace.
8. Moving through the menu, or answering no to a question, never changes my attempt, my best scores or my stars.
9. Whatever the screen says about a refused move is true at that moment, including the hands that it misses by and its forecast.
10. W gives just what waiting by hand and then pressing the key would.
11. The gauge shows what my barrel really draws, right up to when it sinks.
12. Taking back gives me exactly a moment that this attempt really had, and the same keys from there give the same game. It's the only way that time runs backward.
13. I never lose a best score or a star, and never get a star with U's help.
14. Until it sinks or goes out, a barrel is drawn with its hole and spray exactly while its stopper is out, whether ↓ or S pulled it. Stone, or something drawn in front, may hide them.

## Other rules
These are the ones that neither SPEC.md nor README.md gives.

**The water and the barrels**
- Barrels and the keeper push no water aside, and a doorway holds none of its own.
- A chamber's level is rounded down to whole hands, so one unit taken from still water can lower it by a hand. Barrels drink before water runs on, so a chamber that's spilling stays up to its sill.
- Empty, cider, ale and wine barrels draw 1, 2, 3 and 4 hands, and each 8 units of water add a hand.
- A barrel that's set to fill waits with its stopper out where the water is too shallow. Its gauge's row says "Filling to 3 hands." in place of the warning that it will sink.
- A barrel that sinks breaks up on the floor. It's in nobody's way, and can't be brought out.

**The keeper**
- He dives for a barrel at any depth, but only wades a sill that's under 3 hands of water or less.
- When he hops under an arch he can count on a barrel's dip, but only as far as the floor lets it sink.

**Refusals and forecasts**
- A refusal gives one obstacle, and is the one that the same key would get at that moment. While the move is allowed, it's "The way is open." "This barrel" is the one under him, and an S that would sink it gets "Another hand would sink this barrel."
- A refusal goes early if he acts, begins a wait or takes something back, or if the barrel that it named at first sinks.
- A forecast shows for as long as its refusal does, and is kept up to date. It takes in every barrel of the line, and its seconds are rounded up.

**W**
- W is still for a refused move once its refusal has gone, until he next asks for a move, begins a wait or takes something back. A pause and the menu keep it.
- If W can't wait, it shows the refusal and the forecast for three seconds from then, even if they're already showing.
- With no move to wait for, it says "Nothing to wait for." for three seconds, or until he acts or takes something back. That's beside any other refusal, or the words about a hurry.
- Any key of play but W and U stops a wait there, without the move, and then does its usual job. So after R and a no, the wait doesn't resume, and U takes back the move before it.

**U**
- U does nothing in the menu. A stopper that goes back by itself isn't a move.
- Until play resumes, the screen shows his gauges and what was taken back, such as "Took back the wait.", in place of the briefing.
- If it finds nothing, it says "Nothing to take back." until a pause begins or ends, he acts or begins a wait, or the attempt is three seconds old. Before an attempt is begun, that's in the help's row.
- Taking back only a wait, or only time, costs the attempt its star too, even back at the start. R starts one that can earn it. An escape after U still counts toward the best score.
- An attempt whose ending is taken back is under way again. One that's left after it's over loses its moves.

**The menu and the questions**
- The menu marks the crypt whose attempt is under way, and says whether Enter will resume it or drop it. A dropped attempt scores nothing.
- The header and the picture behind the menu show the highlighted crypt.
- The closing lines say so each time that an escape earns a star, and the menu shows it.
- The questions are "Quit, and lose everything?" and "Start this crypt again?" A best score of 0 is something to lose.
- At a question, any key but Y and Ctrl-C means no and does nothing else, even Ctrl-Z or one with Alt. Everywhere else, Alt with a key is two keys, Esc and then that one.

**The screen**
- The keys for moves, such as S, work only in play. The Low Arch's briefing tells of S.
- Each screen's help names the keys that work there, but play's leaves R and Q to the pause, and none names Esc. A forecast shares the help's row, which then has shorter words and one space between keys.
- Every screen fits 80 by 24, with a picture of the same height.
- An open barrel's hole is one pixel at the right of its top, so in plain characters that top is three pixels wide and not four. Its spray is one drop that keeps rising above it.
- A barrel that a refusal says is stuck has a red rim, which blinks on and off for a quarter of a second each. In plain characters, the rim looks just like the barrel.
- The header's "Red mark" is in bold red from 2 hands to go. The door at the head of the stairs is lit until the water gets to the mark, and is then drawn shut.
- The keeper and the barrels are steered around the stone, which hides a barrel's spray.
