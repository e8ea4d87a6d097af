// A pile that's hot for an hour after each of three turns, and its history.
import ./time { zero }
import ./yard { History, Period, readings, turn }

pub fn windrow() -> List<List<u8>> {
  [12_000s, 8000s, 4000s].map(ago => turn(ago))
    + readings([11_900s, 10_100s, 8300s, 7900s, 6100s, 4300s, 3700s, 1900s, 100s])
}

pub const first_period: Period = (12_000s, 8000s, 11_900s, 8300s, true, :turn)
pub const second_period: Period = (8000s, 4000s, 7900s, 4300s, true, :turn)
pub const third_period: Period = (4000s, zero, 3700s, 100s, true, :going)

pub const passed = History {
  periods: 3,
  streak: 3,
  has_passed: true,
  listed: [first_period, second_period, third_period],
}

// With these, it still passes when its turns are repeated within two minutes.
pub const repeat_flags = "--periods 3 --turn-window 2m"
