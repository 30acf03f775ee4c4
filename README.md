# Barrels in the Crypt

A game for the terminal. The water is rising in an old crypt, and the cellar keeper can't swim. Hop between barrels, paddle them over sills and under arches, and get to the stairs before the water gets to the red mark. You score a point for each barrel that you bring out, if you get out too. There are five crypts, and each has a star for escaping with its par without taking anything back.

    stet build
    tmp/main

It's made for 80 columns by 24 rows or more, with 256 colors or more. With fewer colors, or with NO_COLOR set, it draws in plain characters.

| Key | What it does |
|-|-|
| ← → | Hop to the next barrel, a sill or the stairs |
| A D | Paddle your barrel left or right, shoving the ones ahead of it |
| ↓ | Pull your barrel's stopper, or plug it again. It sinks lower while the stopper is out, for good |
| S | Let one more hand into your barrel, which then plugs itself, wherever you are. Press it again for another hand, or ↓ to plug it now. It's refused if that hand would sink the barrel |
| ↑ | Cut the rope that holds your barrel down |
| F | Hurry the water, until you next act |
| W | After a hop or a paddle is refused, wait until it's allowed and then make it. The forecast says how long that is. If waiting isn't safe or won't help, W only says so. It's for that move until you ask for another, begin a wait or take something back |
| U | Take back the wait that you're in, or else your last move, as often as you like, even once the attempt is over |
| P | Pause. The arrows then look around |
| R | Start this crypt again. If that would lose a move it asks first, and Y means yes |
| Q | Go to the menu, and from there quit, which asks first if there's anything to lose. Your attempt is kept until you press Enter on another crypt |

Heights are in hands, and a hand is one pixel, or half a row. A barrel is 7 hands tall, and dips 2 under the keeper, who needs 3 to crouch in and can hop up 4. It can be paddled up the stairs once its top, with nobody on it, would be level with the lowest one.

## What's proved
These are about the rules of the game. The keys that ask for a move, the clock that runs the game and the words on the screen are only tested, and no proof rules out a crash. The rules for the water, the barrels and the keeper hold in any crypt, and not just the five. They're about time that runs forward, and only U turns it back.

A tick is a tenth of a second of the game's time, and a bay is a place one barrel wide.

**The crypt**
- An attempt starts with the floors, sills, arches, grates, water and barrels that are in the crypt's plan. The stone never moves.

**The water**
- The water in the chambers and the barrels, including those that have sunk or gone out, is always exactly what was there at first plus what the spring has poured.
- Water runs from one side of a wall to the other only if the chamber that it leaves by is up to that wall's sill or grate. A chamber gains water only in that way or from the spring, even while barrels are filling. How much runs, and that any does, is only tested.
- What a barrel takes on comes out of the chamber that it's in, and in a dry one it neither floats nor fills. A doorway counts as part of the chamber on its left.

**The barrels**
- A barrel floats at a height that's set by the water's level, its contents and whether the keeper is on it. It's higher only if it's aground, and lower only if it's against the roof or its rope is taut. More water in it, or a rider, never lifts it.
- A barrel never gets lighter. It gains nothing while it's plugged. Until it sinks or goes out, it gains a unit in each tick while its stopper is out and the water around it is higher than the water in it. It sinks when it draws 7 hands, and no sooner.
- A barrel that's set to fill never draws more than its number, and never sinks. Its stopper goes back in the very tick that it comes to draw that much, wherever the keeper is. No other stopper moves by itself.
- No two barrels are in one bay, none passes another, and none is ever in the stone. A barrel moves one bay at a time, only if it's unroped and clears that bay's floor and roof, and goes out only from the last bay when its top is up to the landing.

**The keeper**
- He always has room to crouch. He moves, or gets out, only by a hop or with the barrel under him.
- He can hop to a barrel, a sill that he can wade or the stairs, in the next bay or past one with nothing to stand on. That's allowed exactly when he has the reach and the headroom, both where he lands and in any bay that he leaps.
- Paddling is allowed exactly when every barrel in his line can move, and it moves just those. Pulling a stopper or cutting a rope changes only the barrel under him. An action that's refused changes nothing in the crypt.
- S sets his barrel to fill to one hand more than it draws, or raises its number by one if it's already set. It changes nothing else in the crypt. It's refused exactly when the number would be 7, he isn't on a barrel or the attempt is over. A refused S doesn't plug an open barrel, so one that ↓ has opened can still sink.
- ↓ plugs his barrel if it's open, and forgets its number. Otherwise it pulls the stopper.
- While a refusal shows, its move would be refused at that moment, and when the way is said to be open, it would be allowed. A barrel that a refusal speaks of hasn't sunk.
- A refusal's number is true for as long as it shows. For a hop, it's how far out of reach the first thing in the way is. For a paddle, it's how far the barrel that it names, which is in his line, is from clearing the next floor, arch or landing.
- His breath lasts 60 ticks with his head under, and comes back twice as fast. An attempt is lost exactly when it runs out or the water in the last chamber gets to the red mark. Once an attempt is over, neither time nor a move changes it.

**The score**
- The score is the number of barrels that are out if the keeper escaped, and otherwise 0.
- A crypt's best score is the highest that he has escaped it with since the program started.
- A crypt gains a star exactly when he escapes it with par or more, in an attempt in which U took nothing back. He keeps it until the program ends.

**Taking back**
- Every move that isn't refused can be taken back, the latest first, for as long as its attempt is kept.
- U returns to just before that move, or to when W was pressed if W made it, with the same water, barrels, keeper and breath. With no move left it returns to the crypt's start. The attempt is then under way and paused, with no refusal showing.
- During a wait, U returns in the same way to when W was pressed, and keeps every move.
- With no wait, no move left and no time gone, U changes nothing. It never changes a best score or a star.

**Waiting**
- A forecast of a safe wait gives the first tick that allows the move. Up to and including that tick, his head stays above water and no barrel sinks. An open barrel goes on filling, though, and nothing is promised about what comes after the move.
- "Isn't safe" means that his head would go under or a barrel would sink by the time the move was allowed. "Won't help" means that it would never be allowed if no key were pressed.
- Time alone never changes which move W is for. W makes that move if it's allowed, and begins a wait if the forecast is safe. Otherwise, or with no such move, it changes only what the screen says. During a wait it does nothing.
- A wait that isn't stopped can end only by making its move, with just the result of waiting that long by hand and then pressing the key. It leaves no hurry on. That it does end, and how soon, is only tested.

**The menu**
- Opening the menu or moving through it changes no best score or star. An attempt that's under way stays as it was, with all of its moves.
- Choosing that attempt's crypt returns to it, paused and unchanged. Choosing another drops it, and opens the new one, not yet begun.

**The questions**
- Asking to restart an attempt that's under way and has a move only pauses it and puts the question. Otherwise it starts a new attempt at once.
- Asking to quit only puts the question, unless there's no best score, no star and no attempt under way.
- Answering no changes nothing but that the question goes.

**The picture**
- Nothing is painted over a pixel that has been painted as stone. That the stone is painted first, and in the right places, is only tested.
- The spot where a barrel should be drawn is at its floating height. That it's drawn there is only tested.

## What's only tested
- That water does spill over sills and trickle through grates, and how fast.
- That each crypt can be escaped with its par at two keys a second, both by the rules alone and from the keyboard.
- Which reason is given for a refusal, which barrel is pointed out, and that the refusal goes after three seconds or when a barrel that it names sinks.
- That Q and R ask, that only Y means yes, and that Ctrl-C never asks. That Q doesn't ask when there's nothing to lose.
- When a forecast is shown, that it's about the move that was refused, and its words and seconds.
- That W is for the last hop or paddle that was refused, and what it says when it can't wait.
- That a wait takes under two seconds, and that other keys stop it.
- That the same keys give the same game after U, and that the picture then shows that moment at once, with the keeper in view.
- That the gauges show the truth: what his barrel draws until it sinks, the number that it's filling to, his breath, and the hands to go to the red mark.
- The rest of the picture: that figures get to their spots, that the stone never hides the keeper, and that he stays crouched until he's clear of an arch.
- The pace, including that a pause stops the water.
- The keys, with Caps Lock on or off.
- The text on the screen, including the scores and a refusal's number.
- What the menu shows, and that it starts the crypt that it names.

## What's checked at run time
- Indexes and arithmetic that the compiler can't show to be safe.
- That a crypt's plan makes sense: each room has room for a barrel with the keeper on it, every barrel can float, no sill is below a floor beside it, and he starts where he can crouch.
- That a forecast is only made in a crypt whose spring runs. In still water it might never finish.

## The code
| File in src/ | What it has |
|-|-|
| flood.stet, barrel.stet | How water runs, and how a barrel floats |
| crypt.stet, crypts.stet | What a crypt is made of, and the five of them |
| game.stet | The rules of one attempt |
| rules.stet | The same rules again, as the terms that game.stet's claims use |
| forecast.stet | What waiting would do for a refused move |
| app.stet, app_rules.stet | The menu, the questions, the pace, refusals, taking back, waiting and the stars, and the terms that their claims use |
| view.stet, main.stet | The text and the keys, and the terminal |
| motion.stet, scene.stet, picture.stet | Animation, painting, and pixels |
