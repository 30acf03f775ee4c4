// A barrel, and how high it floats. A barrel never stores its height, which is worked out afresh
// from its contents and its load.
import ./flood { Height }

// These are in hands.
pub const barrel_height = 7
pub const crouch_height = 3
pub const keeper_dip = 2

// This many units of water sink a barrel by one hand.
pub const units_per_hand = 8

// `draft` is how many hands of the barrel are under water before any is let in.
pub table Cargo | draft: Int {
  empty         | 1
  cider         | 2
  ale           | 3
  wine          | 4
}

// Where a barrel lies: the stone below it and above it, and the water's level.
pub data Berth { floor: Height, roof: Height, level: Size }

// A barrel that's `filling_to` a goal is unplugged, and plugs itself when it draws that many hands.
pub type Stopper = plugged | out | filling_to(Int)

// `rope` is the length of the rope that ties it to the floor.
pub type Barrel {
  pub readonly cargo: Cargo,
  pub readonly rope: Height?,
  pub readonly water: Size = 0,
  pub readonly stopper: Stopper = :plugged,
}
  // A barrel only takes on water while its stopper is out, and never gets lighter.
  claim every method {
    @cargo == old @cargo
      and (@water == old @water or (@water > old @water and (old self).is_unplugged()))
  }

  // One that's set to fill hasn't got to its goal yet, and will still float when it has.
  claim if @stopper is :filling_to(hands) { @hands_drawn() < hands <= 6 }

pub fn Barrel.new(cargo: Cargo, rope: Height? = none) -> Barrel { Barrel { cargo, rope } }

pub fn Barrel.is_unplugged(self) -> Bool { @stopper != :plugged }

pub fn Barrel.toggle_stopper(edit self) {
  @stopper = if @is_unplugged() { :plugged } else { :out }
}

// Sets it to fill by one hand more, unless that would sink it. Returns whether it did.
pub fn Barrel.let_in_a_hand(edit self) -> Bool {
  hands = if @stopper is :filling_to(so_far) { so_far } else { @draft(is_ridden: false) }
  if hands + 1 >= barrel_height { return false }
  @stopper = :filling_to(hands + 1)
  true
}

pub fn Barrel.cut_rope(edit self) { @rope = none }

// Lets one unit in, if the stopper is out and the water outside is higher than the water inside.
// Returns whether it did.
pub fn Barrel.drink(edit self, berth: Berth) -> Bool {
  claim result == (old @stopper != :plugged and berth.level - berth.floor > (old @water) / 8)
  claim @water == old @water + Int(result) and @rope == old @rope
  claim @stopper == stopper_at(@hands_drawn(), old @stopper)

  if not @is_unplugged() or berth.level <= berth.floor + @water / units_per_hand { return false }
  @water += 1
  if @stopper == :filling_to(draft_of(@cargo, @water)) { @stopper = :plugged }
  true
}

// Left alone, a stopper stays as it was, but goes back once its barrel draws what it was set to.
pub spec fn stopper_at(hands_drawn: Int, was: Stopper) -> Stopper {
  if was is :filling_to(hands) and hands_drawn >= hands { :plugged } else { was }
}

// How many hands below the surface its base is, when it floats freely.
pub fn Barrel.draft(self, is_ridden: Bool) -> Int {
  claim result == @hands_drawn() + if is_ridden { 2 } else { 0 }

  draft_of(@cargo, @water) + if is_ridden { keeper_dip } else { 0 }
}

fn draft_of(cargo: Cargo, water: Size) -> Int { cargo.draft + water / units_per_hand }

pub fn Barrel.is_too_heavy_to_float(self) -> Bool { @draft(is_ridden: false) >= barrel_height }

// The height from a barrel's base that has to fit under a roof.
pub fn headroom(is_ridden: Bool) -> Int {
  barrel_height + if is_ridden { crouch_height } else { 0 }
}

// A barrel is 7 hands tall, or 10 with the keeper crouched on it.
pub spec fn height_with(is_ridden: Bool) -> Int {
  if is_ridden { 10 } else { 7 }
}

// With nothing in its way, it sits a hand lower for each 8 units in it, and 2 lower if ridden.
pub spec fn Barrel.floating_base(self, level: Int, is_ridden: Bool) -> Int {
  level - @hands_drawn() - if is_ridden { 2 } else { 0 }
}

pub spec fn Barrel.hands_drawn(self) -> Int {
  @water / 8 + match @cargo {
    :empty => 1
    :cider => 2
    :ale => 3
    :wine => 4
  }
}

// The height of its base. It floats at its draft, unless the floor, the roof or its rope stops it.
pub fn Barrel.base(self, berth: Berth, is_ridden: Bool) -> Int {
  claim result >= berth.floor
  claim result == berth.floor or result + height_with(is_ridden) <= berth.roof
  claim if @rope is some(length) { result <= berth.floor + length }

  // It's only above the height that it would float at if it's aground, and only below it if it's
  // against the roof or its rope is taut.
  spec afloat = @floating_base(berth.level, is_ridden)
  claim if result > afloat { result == berth.floor }
  claim if result < afloat {
    result + height_with(is_ridden) >= berth.roof
      or (@rope is some(length) and result == berth.floor + length)
  }

  var highest = min(berth.level - @draft(is_ridden), berth.roof - headroom(is_ridden))
  if @rope is some(length) { highest = min(highest, berth.floor + length) }
  max(highest, berth.floor)
}

pub fn Barrel.top(self, berth: Berth, is_ridden: Bool) -> Int {
  claim result == @base(berth, is_ridden) + 7

  @base(berth, is_ridden) + barrel_height
}

// Neither more water nor a rider ever makes a barrel float higher.
pub proof fn weight_never_lifts(light: Barrel, heavy: Barrel, berth: Berth, is_ridden: Bool) {
  require light.cargo == heavy.cargo and light.rope == heavy.rope and light.water <= heavy.water
  claim heavy.base(berth, is_ridden) <= light.base(berth, is_ridden)
  claim light.base(berth, true) <= light.base(berth, false)
}
