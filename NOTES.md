# Notes

## Open questions about the spec
None.

## Rules that must always hold
1. No water disappears, and none appears but what the spring pours in. It's counted in whole units.
2. Water gets into a new chamber only over a sill or through an opening.
3. A barrel's floating height follows from what's in it and who's on it, and from nothing that happened before.
4. A barrel takes on water only while its stopper is out, and never gets lighter again.
5. Nothing passes through stone, and no barrel passes through another.
6. My score is the barrels that I brought out, and nothing if I didn't get out myself.
7. Every crypt can be escaped with its par of barrels, at a human pace.
8. Moving through the menu never changes my attempt, my best scores or my stars.
9. Nothing that moves is ever drawn over stone.
10. Whatever the screen says about a refused move is true at that moment, including the number of hands that it misses by.
11. The gauge shows what my barrel really draws, right up to when it sinks.
12. Taking back gives me exactly a moment that this attempt really had, and the same keys from there give the same game. It's the only way that time runs backward, so rule 4 is about time that runs forward.
13. The forecast is true, and W gives just what waiting by hand and then pressing the key would.
14. I never lose a best score or a star, and never get a star with U's help.
15. A barrel that's set to fill never draws more than its number, so S never sinks a barrel.
16. Answering no to a question never changes my attempt, my best scores or my stars.

## Other rules
- The water rises in real time, with keys to pause it and to hurry it.
- The keeper paddles the barrel that he stands on, which shoves the ones ahead of it.
- Freeing a barrel is cutting the rope that ties it to the floor, so that it rises.
- The keeper is worth no point himself.
- Barrels and the keeper push no water aside, and a doorway holds none of its own: it has the level of the chamber on its left.
- A chamber's level is rounded down to whole hands, so one unit taken from still water can lower it by a hand. Barrels drink before water runs on, so a chamber that's spilling stays up to its sill.
- Empty, cider, ale and wine barrels draw 1, 2, 3 and 4 hands. An open barrel takes one unit from its chamber in each tenth of a second, and 8 units sink it by a hand. Aground, it fills no higher than the water around it.
- S pulls the stopper of his barrel, if it isn't out already, and sets it to fill to one hand more than its gauge shows. If it's already set to fill, S raises its number by one. Each barrel has its own number.
  - It fills as any open barrel does, and waits with its stopper out where the water is too shallow. The stopper goes back in the very tick that it comes to draw its number, wherever he is.
  - ↓ plugs it at once, and its number is forgotten.
  - An S that would make the number 7 is refused with "Another hand would sink this barrel." So a barrel that ↓ has opened, and that already draws 6, stays open and goes on to sink.
  - While his barrel is set to fill, its gauge's row says "Filling to 3 hands." in place of the warning that it will sink.
  - S works only in play, and The Low Arch's briefing tells of it.
- A barrel that comes to draw 7 hands breaks up on the floor. It keeps its water, is in nobody's way, and can't be brought out.
- A rope or an arch holds a barrel below the height that it would float at, and the floor holds it above.
- The keeper hops over one empty bay, but no more. He dives for a barrel at any depth, but only steps on a sill that's under 3 hands of water or less.
- He needs room to crouch in a bay that he lands in or leaps over. Under an arch he can count on a barrel's dip, but only as far as the floor lets it sink.
- He drowns after six seconds with his head under, and gets his breath back twice as fast. A hurry stops when his head goes under.
- A line of barrels moves as one, or not at all. Paddling his own barrel up the stairs takes the keeper out too, and hopping out leaves it behind.
- The reason for a refusal shows for three seconds, or until he acts, begins a wait or takes something back, or a barrel sinks that it names, or named at first. "This barrel" is the one under him. It gives one obstacle, measured from where the barrel sits.
  - It's the reason and the number that the same key would get at that moment, and any barrel that's pointed out is the one that it names. While the move is allowed, it's "The way is open."
- While the refusal of a hop or a paddle shows, so does a forecast of what would happen to that move if no key were pressed. It takes in every barrel of the line, and is kept up to date.
  - It's "W waits 17 s", rounded up, if the move would become allowed with his head above water after every tick and no barrel sinking. That includes the tick that allows it. Once it's allowed, it's "W goes now".
  - It's "Waiting isn't safe." if the move would become allowed before the attempt is lost, but not in that way, and otherwise "Waiting won't help."
- W is for the last hop or paddle that was refused, even once its refusal has gone, until he next asks for a move, begins a wait or takes something back. A pause and the menu keep it. W goes by that moment's forecast.
  - If that's safe, it runs time on, for two seconds of real time at most, and makes the move at the first tick that allows it. Play then goes on at the ordinary pace, even if it was hurried.
  - Otherwise it shows the refusal and the forecast for three seconds from then, even if they're already showing, and changes nothing else.
  - With no such move it says "Nothing to wait for." for three seconds, or until he acts or takes something back, and changes nothing else. That's beside any other refusal, or the words about a hurry.
- W does nothing during a wait. U returns to when W was pressed, keeps every earlier move and says "Took back the wait.", which costs the attempt its star. Any other key of play stops the wait there, without the move, and then does its usual job.
- A move is a hop, a paddle, a pull or plug of a stopper, an S or a cut, that wasn't refused. A stopper that goes back by itself isn't one. U returns to the moment just before the last one, or to when W was pressed if W made it. With no move left it goes to the crypt's start, and if no time has gone either, it says "Nothing to take back." and changes nothing.
- U works in play, while paused and once the attempt is over, but not in the menu. It leaves the attempt under way and paused, with every figure at rest and the keeper in view. Until play resumes, the screen shows what was taken back and his gauges, in place of the briefing.
- An attempt keeps all of its moves, even through the menu, until it's restarted or dropped, or left after it's over.
- An escape counts toward the best score even after U, and taking it back leaves that best and any star.
- An escape with par or more earns its crypt a star, if nothing was taken back in that attempt. One that U has taken all the way back to its start earns none, even if only time was taken back, and R starts one that can. The closing lines say so each time, and the menu shows it.
- The keeper and the barrels are steered around the stone, and it hides a barrel's spray. So the stone never hides the keeper, and he stays crouched while any part of him is under a low arch.
- An attempt is lost when the water in the last chamber gets to the red mark.
- An attempt is under way from when it's begun until it's over or restarted, and again if its ending is taken back. Only one is kept. The menu marks its crypt, and says whether Enter will resume it or drop it.
- Enter on that crypt returns to the attempt, paused and exactly as it was left. Enter on another drops it, with no score, and opens that crypt afresh.
- Q in the menu asks "Quit, and lose everything?" if there's a best score, even of 0, a star or an attempt under way. R pauses, as P does, and asks "Start this crypt again?" if the attempt is under way and has a move to take back. Otherwise both act at once.
  - Y means yes, and Ctrl-C ends the program without asking, as it does everywhere. Any other key, even Ctrl-Z or one with Alt, means no and does nothing else: he's back in the menu, or paused.
  - Except at a question, Alt with a key is two keys, Esc and then that one.
- The header and the picture behind the menu show the highlighted crypt.
- Each screen's help names the keys that work there, but play's leaves R and Q to the pause, and none names Esc, which opens the menu as Q does. A forecast shares the help's row, which then has shorter words and one space between keys.
- Every screen fits 80 by 24, with a picture of the same height.
- A letter does the same with Caps Lock on.
- Any crypt can be chosen from the start. Best scores and stars last until the program ends, and nothing is saved.
