// A way out of each crypt. < and > hop, a and d paddle, and ^ cuts a rope. A digit pulls the
// stopper, and plugs it when the barrel draws that many hands.
pub const walkthroughs = [
  ">^<ddddddddd",
  "d>2<3ddddddddddddd",
  "5ddd>>^>^>^<<dddd",
  "<^dd3d>>>>^<<<<ddddddddddddd",
  ">^<ddd>>>^<<<dd>>>3<3<<4dddddddd>>>>>^dd>^<aa<<<<<dddddddddd",
]
