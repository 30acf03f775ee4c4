# Barrels in the Crypt

A game for the terminal. The water is rising in an old crypt, and the cellar keeper can't swim. Hop between barrels, paddle them over sills and under arches, and get to the stairs before the water gets to the red mark. You score a point for each barrel that you bring out, if you get out too. There are five crypts.

    stet build
    tmp/main

It's made for 80 columns by 24 rows or more, with 256 colors or more. With fewer colors, or with NO_COLOR set, it draws in plain characters.

| Key | What it does |
|-|-|
| ← → | Hop to the next barrel, a sill or the stairs |
| A D | Paddle your barrel left or right, shoving the ones ahead of it |
| ↓ | Pull your barrel's stopper, or plug it again. It sinks lower while the stopper is out, for good |
| ↑ | Cut the rope that holds your barrel down |
| F | Hurry the water, until you next act |
| P | Pause. The arrows then look around |
| R | Start this crypt again |
| Q | Go to the menu, and from there quit |

Heights are in hands, and a hand is one pixel, or half a row. A barrel is 7 hands tall, and dips 2 under the keeper, who needs 3 to crouch in and can hop up 4. It can be paddled up the stairs once its top, with nobody on it, would be level with the lowest one.

## What's proved
- The water in the chambers and the barrels, including those that have sunk or gone out, is always exactly what was there at first plus what the spring has poured.
- Apart from the spring's, a chamber gains water only while a neighbor's surface is up to the sill or the grate between them.
- A barrel that's clear of the floor and the roof, and has no rope, floats at a height that's set by the water's level, its contents and whether it's ridden. More water in it, or a rider, never lifts it.
- A barrel never gets lighter, and gets heavier only while its stopper is out.
- No two barrels are in one bay. A barrel moves one bay at a time, only if it's unroped and clears that bay's floor and roof, and goes out only from the last bay when its top is up to the landing.
- An action that's refused changes nothing in the crypt.
- The score is the number of barrels that are out if the keeper escaped, and otherwise 0.

## What's only tested
- That water does spill, that open barrels do fill, and that a move that fits is allowed.
- Building a crypt from its plan, finding each bay's water level and telling which barrel is ridden, which the proofs about barrels rely on.
- Hopping, breath, and how an attempt ends.
- That each crypt can be escaped with its par, at two keys a second.
- The picture, the keys, the menu and its best scores.

Indexes and arithmetic that the compiler can't show to be safe are checked at run time.

## The code
| File in src/ | What it has |
|-|-|
| flood.stet, barrel.stet | How water runs, and how a barrel floats |
| crypt.stet, crypts.stet | What a crypt is made of, and the five of them |
| game.stet | The rules of one attempt |
| app.stet, view.stet, main.stet | The menu and the pace, the text and the keys, and the terminal |
| motion.stet, scene.stet, picture.stet | Animation, painting, and pixels |
