// The walkthroughs, and how to follow one. They're checked by the rules alone in crypts.tests,
// frame by frame in scene.tests, and from the keyboard in view_tests/.
import ./game { Action, Game }

// A way out of each crypt. < and > hop, a and d paddle, and ^ cuts a rope. A digit pulls the
// stopper, and plugs it when the barrel draws that many hands.
pub const walkthroughs = [
  ">^<ddddddddd",
  "d>2<3ddddddddddddd",
  "5ddd>>^>^>^<<dddd",
  "<^dd3d>>>>^<<<<ddddddddddddd",
  ">^<ddd>>>^<<<dd>>>3<3<<4dddddddd>>>>>^dd>^<aa<<<<<dddddddddd",
]

// One way of playing an attempt.
pub trait Walker {
  attempt(self) -> read Game

  // Lets the shortest time pass that it can.
  step(edit self)

  // Lets half a second pass and asks for a move. Returns whether it was made.
  try_next(edit self, action: Action) -> Bool
}

pub fn follow<W: Walker>(edit walker: W, walkthrough: Str) {
  for letter in walkthrough.chars {
    match letter {
      '<' => insist(edit walker, :hop(:left))
      '>' => insist(edit walker, :hop(:right))
      'a' => insist(edit walker, :paddle(:left))
      'd' => insist(edit walker, :paddle(:right))
      '^' => insist(edit walker, :cut_rope)
      else => fill_to(edit walker, letter.to_digit(10) else panic("that's not a move"))
    }
  }
}

// Asks for a move twice a second, until it's made.
fn insist<W: Walker>(edit walker: W, action: Action) {
  while walker.attempt().ending is none {
    if walker.try_next(action) { return }
  }
}

fn fill_to<W: Walker>(edit walker: W, draft: Int) {
  insist(edit walker, :stopper)
  while walker.attempt().ending is none and his_draft(walker.attempt()) < draft { walker.step() }
  insist(edit walker, :stopper)
}

fn his_draft(game: Game) -> Int {
  barrel_index = game.barrel_in(game.keeper) else panic("he isn't on a barrel")
  game.barrels[barrel_index].draft(is_ridden: false)
}
