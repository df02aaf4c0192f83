// The choices that the player makes before a launch.
import json { Json }

pub const max_water = 1600
pub const water_step = 50
pub const max_strokes = 40
pub const max_tilt = 35
pub const min_timer = 10
pub const max_timer = 70

// In milliliters.
pub type Water = Int where 0 <= it <= max_water

pub type Strokes = Int where 1 <= it <= max_strokes

// In degrees from upright. A negative tilt leans to the left.
pub type Tilt = Int where -max_tilt <= it <= max_tilt

// In tenths of a second from the launch to the opening of the parachute.
pub type Timer = Int where min_timer <= it <= max_timer

pub data Setup { water: Water, strokes: Strokes, tilt: Tilt, timer: Timer }
pub Setup is Json

pub fn Setup.timer_ms(self) -> Int { @timer * 100 }
