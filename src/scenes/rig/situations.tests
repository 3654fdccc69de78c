// Schedules and states of the day that several files of tests begin from.
import server/scenarios { HostProcess }
import ../../fake_controllers { Boat }
import ./machine { with_timer }
import ./officer { last_line, order_at, wait_until }

pub const laser_and_finn = "Laser 10:06\nFinn 10:11 i"
pub const three_fleets = "Laser 10:06\nFinn 10:11 I\nStar 11:00"

// Laser starts at 10:06, but the horn's answers are lost, so the countdown halts at 10:06:01.
pub fn with_start_in_doubt(later_fleets: Str, scene: fn(HostProcess)) {
  with_timer("Laser 10:06\n{later_fleets}", timer => {
    expect order_at(timer, "10:05:30", "started") == "10:05:30 refused: no start is in doubt"
    Boat.set(:horn, :mute)
    wait_until("10:06:02")
    Boat.set(:horn, :prompt)
    expect last_line(timer.stdout()).starts_with("10:06:01 ALERT: start for Laser")
    scene(timer)
  })
}

// Laser starts at 10:06, and X goes up 4 seconds later.
pub fn with_x_up(later_fleets: Str, scene: fn(HostProcess)) {
  with_timer("Laser 10:06\n{later_fleets}", timer => {
    expect order_at(timer, "10:06:04", "x").ends_with("signal: individual recall for Laser")
    scene(timer)
  })
}
