# Barrels in the Crypt

This is a game for the terminal. The water is rising in an old crypt, and the cellar keeper can't swim. You hop him between floating barrels, paddle them over sills and under arches, and get him to the stairs before the water gets to the red mark.

You score a point for each barrel that you bring out, but only if he gets out too. There are five crypts, and each has a par, which is the score to aim for. If you escape with par without taking anything back, you earn that crypt's star. Nothing is saved, so best scores and stars last until you quit.

## Building and starting it
The game is written in Stet. Run these two commands in this folder:

    stet build
    tmp/main

It's made for a terminal of at least 80 columns by 24 rows. The picture is in color if the terminal has 256 colors or more. With fewer, or with NO_COLOR set, it's in plain characters, with `#` for stone and `~` for water.

Color needs a fast terminal, and NO_COLOR doesn't. At 80 by 24, the game sends about 270 KB a second in full color, 195 KB in 256 colors and 1 KB with NO_COLOR. A terminal that can't keep up slows the game down: on one that took 125 KB a second, four seconds of the game took nine. If that happens, start it like this:

    NO_COLOR=1 tmp/main

## How to play
Choose any crypt from the menu with ↑ and ↓, and press Enter to open it. Read its briefing, and press Enter again to start the water.

You see the crypt from the side. It's a row of chambers, with a spring at the left end and the stairs at the right. The doorway between two chambers has a sill below it and an arch above it, and some walls also have a grate that lets water through.

Heights are in hands, and a hand is half a row of the screen. A barrel is 7 hands tall. What it *draws* is how many of those hands its own weight puts under water, and it sinks when it draws all 7. It dips 2 more under the keeper, who needs 3 hands to crouch in and can hop up 4. So a light barrel clears a sill sooner, and a heavy one fits under a lower arch. You can let water into a barrel, but you can never get it out again.

To bring a barrel out, paddle it on to the *landing*, which is the lowest stair. Its top, with nobody on it, has to be at least that high. The keeper gets out by paddling his own barrel there, or by hopping off it and leaving it behind. You lose if his head is under water for six seconds, or if the water in the last chamber gets to the red mark.

| Key | What it does |
|-|-|
| ← → | He hops to the next barrel, a sill or the stairs. |
| A D | He paddles his barrel left or right. That shoves his whole *line*, which is his barrel and the unbroken row of barrels ahead of it. |
| ↑ | He cuts the rope that holds his barrel down, so that it can rise. |
| ↓ | He pulls his barrel's stopper, or plugs it again. The barrel takes on water for as long as the stopper is out. |
| S | He sets his barrel to take on one more hand. What it will then draw is its *goal*. It plugs itself when it gets there, wherever he is. Press S again to raise the goal, or ↓ to plug it now. |
| F | Time hurries by, until he next acts or his head goes under. |
| W | He waits until a refused hop or paddle is allowed, and then makes it. |
| U | This takes back the wait that he's in, or else his last move, and pauses. It works as often as you like, even once the attempt is over. |
| P | This pauses the game, or resumes it. During a pause, ← and → look around. |
| R | This starts the crypt again. If that would lose a move, it asks first, and only Y means yes. |
| Q or Esc | This opens the menu, which keeps your attempt until you press Enter on another crypt. Q in the menu quits, and asks first if there's anything to lose. |

Caps Lock makes no difference, and Ctrl-C ends the program without asking.

When he can't make a move, it's *refused*, and the screen says why. For a hop or a paddle, it also gives a *forecast* of whether the rising water will open the way. That's "W waits 17 s" or "W goes now" if he can safely wait for it, and otherwise "Waiting isn't safe." or "Waiting won't help." W only waits when it's safe, and a wait takes less than two seconds of your own time.

### An example: The Buttery's star
Start the game, and press these keys, one or two each second. After each W, let the wait finish.

| Keys | What happens |
|-|-|
| Enter Enter | You open The Buttery, and start the water. |
| → ↑ ← | He hops to the roped barrel, cuts it free and hops back. |
| D D D D | He shoves it up to the sill. The fourth paddle is refused, because the water is too shallow. |
| W | He waits for the water, and shoves that barrel on to the sill. |
| D W | His own barrel floats lower, so he's refused again, and waits again. |
| D D W | He meets a third barrel, which is too low for the stairs. He waits, and shoves it out. |
| D D | He shoves the second barrel out, and leaves on the last. |

The screen then says:

    You climb into the lamplight, dripping.
    Score: 3 barrels. Par is 3. You earn a star! ★

## What's proved, and what's only tested
The rules that are listed under each subject below are proved, which means that the compiler has shown them to hold for every input. The paragraph after each list says what's only tested. The rules for the water, the barrels and the keeper hold in any crypt, and not just these five. They're about time that runs forward, and only U turns it back. In short, the keys, the clock, the words on the screen and most of the picture are only tested, on chosen and random examples. No proof rules out a crash.

This section uses the words that are in italics above, and four more. A *tick* is a tenth of a second of the game's time. A *bay* is a place that's one barrel wide. A doorway is a bay too, and counts as part of the chamber on its left. An *attempt* is one try at a crypt, and it's under way from when the water is started until it's over or restarted. A *move* is a hop, a paddle, a cut, or a press of ↓ or S.

### The crypt and the water
- An attempt starts with the floors, sills, arches, grates, water and barrels that are in the crypt's plan. The stone never moves.
- No water is lost or made up. What's in the chambers and the barrels, including those that have sunk or gone out, is always what was there at first plus what the spring has poured.
- Water crosses a wall only if the chamber that it leaves is up to that wall's sill or grate. A chamber gains water only in that way or from the spring, even while barrels are filling.
- What a barrel takes on comes out of the chamber that it's in. In a dry chamber, it neither floats nor fills.

It's only tested that water does spill over sills and trickle through grates, and how fast. It's also only tested that each crypt can be escaped with its par at two keys a second.

### The barrels
- A barrel's height follows from the water's level, its contents and whether the keeper is on it. It's higher than that only if it's aground, and lower only if it's against the roof or its rope is taut. More water in it, or a rider, never lifts it.
- A barrel never gets lighter, and gains nothing while it's plugged. Until it sinks or goes out, it gains a unit of water in each tick while its stopper is out and the water around it is higher than the water in it.
- A barrel sinks when it draws 7 hands, and no sooner.
- A barrel that has a goal never draws more than that, and never sinks. Its stopper goes back in the very tick that it gets to its goal, wherever the keeper is. No other stopper moves by itself.
- No two barrels are in one bay, none passes another, and none is ever in the stone.
- A barrel moves one bay at a time, and only if it's unroped and clears that bay's floor and roof. It goes out only from the last bay, with its top up to the landing.

### The keeper and his moves
- He always has room to crouch. He moves, or gets out, only by a hop or with the barrel under him.
- He can hop to a barrel, a sill that he can wade, or the stairs. That may be in the next bay, or just past one that has nothing to stand on. A hop is allowed exactly when he has the reach and the headroom, both where he lands and in any bay that he leaps.
- A paddle is allowed exactly when every barrel in his line can move, and it moves just those.
- ↓ plugs his barrel if its stopper is out, which forgets any goal. Otherwise it pulls the stopper. Neither that nor cutting a rope changes any other barrel.
- S gives his barrel a goal of one hand more than it draws, or raises its goal by one, and changes nothing else in the crypt. It's refused exactly when the goal would be 7, he isn't on a barrel or the attempt is over.
- A refused move changes nothing in the crypt. So a refused S doesn't plug a barrel that ↓ has opened, and that barrel can still sink.
- His breath lasts 60 ticks with his head under, and comes back twice as fast.
- An attempt is lost exactly when his breath runs out or the water in the last chamber gets to the red mark. Once an attempt is over, neither time nor a move changes it.

It's only tested that each key asks for the right move, with Caps Lock on or off, that time runs at the right pace, and that a pause stops the water.

### Refusals
- While a refusal shows, its move would be refused at that moment. While the way is said to be open, the move would be allowed.
- A barrel that a refusal speaks of hasn't sunk.
- When a refusal says by how many hands a move misses, that's true for as long as it shows. For a hop, it's how far out of reach the first thing in the way is. For a paddle, it names a barrel in his line, and says how far that is from clearing the next floor, arch or landing.

Which reason is given, how it's worded and which barrel is pointed out are only tested. It's also only tested that a refusal goes after three seconds, or when a barrel that it names sinks.

### Waiting
- When a forecast says that waiting is safe, it gives the first tick that allows the move. Up to and including that tick, his head stays above water and no barrel sinks. A barrel whose stopper is out goes on filling, though, and nothing is promised about what comes after the move.
- "Isn't safe" means that his head would go under, or a barrel would sink, by the time the move was allowed. "Won't help" means that it would never be allowed if no key were pressed.
- Time alone never changes which move W is for. W makes that move if it's allowed, and begins a wait if the forecast is safe. Otherwise, or with no such move, it changes only what the screen says. During a wait it does nothing.
- A wait that isn't stopped can end only by making its move, with just the result of waiting that long by hand and then pressing the key. It leaves no hurry on.

It's only tested that W and the forecast are about the last hop or paddle that was refused, that a wait does end in under two seconds, and that other keys stop it. When a forecast shows, its words and seconds, and what W says when it can't wait are only tested too.

### Taking back
- Every move that isn't refused can be taken back, the latest first, for as long as its attempt is kept.
- U returns to just before that move, or to when W was pressed if W made it, with the same water, barrels, keeper and breath. With no move left, it returns to the crypt's start. The attempt is then under way and paused, with no refusal showing.
- During a wait, U returns in the same way to when W was pressed, and keeps every move.
- With no wait, no move left and no time gone, U changes only what the screen says.
- U never changes a best score or a star.

It's only tested that the same keys give the same game after U, and that the picture shows that moment at once, with the keeper in view.

### Scores and stars
- The score is the number of barrels that are out if the keeper escaped, and otherwise it's 0.
- A crypt's best score is the highest that he has escaped it with since the program started.
- A crypt gains a star exactly when he escapes it with par or more, in an attempt in which U took nothing back. It keeps that star until the program ends.

It's only tested that the screen shows these correctly.

### The menu and the questions
- Opening the menu or moving through it changes no best score or star. An attempt that's under way stays as it was, with all of its moves.
- Choosing that attempt's crypt returns to it, paused and unchanged. Choosing another drops it, and opens the new one, not yet begun.
- Asking to restart an attempt that's under way and has a move only pauses it and puts the question. Otherwise it starts a new attempt at once.
- Asking to quit only puts the question, unless there's no best score, no star and no attempt under way.
- Answering no changes nothing but that the question goes.

What the menu shows, and that it starts the crypt that it names, are only tested. It's also only tested that Q and R ask, that only Y means yes, that Ctrl-C never asks, and that Q doesn't ask when there's nothing to lose.

### The picture and the gauges
- Nothing is painted over a pixel that has been painted as stone.
- The spot where a barrel should be drawn is at its floating height.

The rest is only tested. That includes that the stone is painted first and in the right places, that each figure gets to its spot, that the stone never hides the keeper, and that he stays crouched until he's clear of an arch. It also includes which terminals get color, and the gauges of his barrel, his breath and the red mark.

Until it sinks or goes out, a barrel is drawn with a hole in its top and a spray above it exactly while its stopper is out, whether ↓ or S pulled it. Stone, or something drawn in front, may hide them. That's only tested too, in color and in plain characters.

### What's checked as the game runs
- Indexes and arithmetic are checked wherever the compiler can't show them to be safe.
- A crypt's plan has to make sense. Each chamber has room for a barrel with the keeper on it, every barrel can float, no sill is below a floor beside it, and he starts where he can crouch.
- A forecast is only made in a crypt whose spring runs, since in still water it might never finish.

## The code
To check a change, run `stet prove --thorough`, and then `stet test --thorough --scripts`. NOTES.md has the rules that must always hold, and the finer ones that this page leaves out.

| File in src/ | What it has |
|-|-|
| flood.stet, barrel.stet | How water runs, and how a barrel floats |
| crypt.stet, crypts.stet | What a crypt is made of, and the five of them |
| game.stet | The rules of one attempt |
| rules.stet | The same rules again, as the terms that game.stet's claims use |
| forecast.stet | What waiting would do for a refused move |
| app.stet, app_rules.stet | The menu, the questions, the pace, refusals, taking back, waiting and the stars, and the terms that their claims use |
| feedback.stet | What came of the last keys, and how long its messages show |
| keys.stet | What each key does on each screen, and the help that names them |
| view.stet, words.stet | How each screen is laid out, and how the game's state is put into words |
| motion.stet, scene.stet, picture.stet | Animation, painting, and pixels |
| main.stet | The terminal |
| walkthroughs.tests | A way out of each crypt, and how the tests follow one |
| view_tests/ | The tests that play from the keyboard, in a file for each subject. The helpers that they share are in player.tests |

The other .tests files are each beside the module that they test, and test/run.stet types into the built program.
