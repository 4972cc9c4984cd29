// How the trunk turns. Angles are in whole turns, and speeds in turns a second.
import ./motion { eased }

const idle_speed = 0.045
const resting_seconds = 2.5

pub type Spin {
  pub readonly facing: F64 = 0.3,
  speed: F64 = 0.0,

  // Where it's turning to, and how much longer it will stay there before it goes on.
  goal: F64? = none,
  rest: F64 = 0.0,
}

pub fn Spin.new() -> Spin { Spin {} }

// Turns the short way round to show a place, and lingers there.
pub fn Spin.face(edit self, place: F64) {
  @goal = place
  @rest = resting_seconds
}

pub fn Spin.push(edit self, turns: F64) {
  @facing = (@facing + turns).floor_mod(1.0)
  @face(@facing)
}

// A quick twirl, which dies away.
pub fn Spin.twirl(edit self) {
  @goal = none
  @speed = 0.9
}

// If it `is_still`, it only turns when it's asked to.
pub fn Spin.advance(edit self, seconds: F64, is_still: Bool = false) {
  if @goal is some(goal) {
    gap = (goal - @facing + 0.5).floor_mod(1.0) - 0.5
    @facing += eased(0.0, gap, seconds, lag: 0.2)
    @speed = 0.0
    @rest -= seconds
    if @rest <= 0.0 { @goal = none }
  } else if not is_still {
    @speed = eased(@speed, idle_speed, seconds, lag: 1.0)
    @facing += @speed * seconds
  }

  @facing = @facing.floor_mod(1.0)
}
