// A windmill, which lifts water one short step from a plot to its neighbor.
import json { Json }
import ./compass { Point }
import ./plot { Plot }
import ./weather { Wind }

// In centimeters.
pub const max_lift = 100

// `reserve` is the units that a mill leaves in the land that it drains.
pub table Setting | label: Str | reserve: Int {
  full            | "Full"     | 0
  gentle          | "Gentle"   | 30
  braked          | "Braked"   | 0
}

// The cap swings from `facing` toward `aim`. A miller keeps it aimed at the wind.
pub data Mill { facing: Point, aim: Point, setting: Setting = :full, has_miller: Bool = false }

pub Setting is Json
pub Mill is Json

// What a mill does with an hour.
pub type Work = lifting(units: Int) | stalled | braked | out_of_wind | drained | backed_up

pub fn Work.units(self) -> Int {
  if self is :lifting(units) { units } else { 0 }
}

pub fn lift(source: Plot, target: Plot) -> Int { target.level() - source.level() }

// The units that the wind could lift in an hour.
pub fn Mill.power(self, wind: Wind) -> Int {
  match @facing.steps_to(wind.from) {
    0 => wind.force * 4
    1 => wind.force * 2
    else => 0
  }
}

pub fn Mill.swing(edit self, wind: Wind) {
  if @has_miller { @aim = wind.from }
  @facing = @facing.step_toward(@aim)
}

pub fn Mill.needs_turning(self, wind: Wind) -> Bool {
  @aim != wind.from and not @has_miller and @setting != :braked
}

pub fn Mill.work(self, source: Plot, target: Plot, wind: Wind) -> Work {
  claim (result == :stalled) == (target.level() - source.level() > 100)
  claim 0 <= result.units() <= source.water

  // Lifting widens the gap, and even the last unit had no more than a meter to climb.
  spec earlier = result.units() - 1
  claim if result is :lifting(_) {
    (target.bed() + (target.water + earlier) / target.kind.area)
        - (source.bed() + (source.water - earlier) / source.kind.area)
      <= 100
  }

  // A gentle mill never parches the land that it draws from.
  claim if result is :lifting(units) and @setting == :gentle and not source.is_basin() {
    source.water - units >= 25
  }

  spare_lift = max_lift - lift(source, target)
  if spare_lift < 0 { return :stalled }
  if @setting == :braked { return :braked }
  if @power(wind) == 0 { return :out_of_wind }
  supply = source.water - (if source.is_basin() { 0 } else { @setting.reserve })
  if supply <= 0 { return :drained }
  if target.room() == 0 { return :backed_up }

  // Each unit can add two centimeters to the lift, one on either side.
  :lifting(min(min(@power(wind), spare_lift / 2 + 1), min(supply, target.room())))
}
