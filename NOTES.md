# Notes

## Open questions about the spec
- **Does the water wait for the player?** The spec doesn't say. It rises in real time, with keys to pause it and to hurry it.
- **How does a barrel travel?** The spec only has the keeper jump. Here he also paddles the barrel that he stands on, which shoves the ones ahead of it.
- **What is "freeing" a barrel?** Here some barrels are roped to the floor, and rise when the rope is cut.
- **Is the keeper worth a point?** "The barrels brought out along with the keeper" is read as: a point for each barrel, and none unless he gets out too.

## Rules that must always hold
1. No water disappears, and none appears but what the spring pours in. It's counted in whole units.
2. Water gets into a new chamber only over a sill or through an opening.
3. A barrel's floating height follows from what's in it and who's on it, and from nothing that happened before.
4. A barrel takes on water only while its stopper is out, and never gets lighter again.
5. Nothing passes through stone, and no barrel passes through another.
6. My score is the barrels that I brought out, and nothing if I didn't get out myself.
7. Every crypt can be escaped with its par of barrels, at a human pace.
