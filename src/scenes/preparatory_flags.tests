// Each fleet's preparatory flag, from the schedule or from `prep`.
import server/scenarios { wait }
import ../fake_controllers { Boat, Equipment, done_by }
import ./rig/machine { with_timer }
import ./rig/officer { last_line, order_at, wait_until }
import ./rig/situations { with_start_in_doubt }

with scenarios, Boat = Equipment {}

test "a fleet's preparatory flag is listed with its start, and flies in place of P" {
  (typed, word) = each(("i", "I"), ("Z", "Z"), ("u", "U"), ("BLACK", "black"))
  with_timer("Laser 09:06 p\nFinn 09:11 {typed}", timer => {
    wait_until("09:11:01")
    expect timer.stdout().starts_with("09:00:00 starts: Laser 09:06:00, Finn 09:11:00 {word}\n")
    expect done_by(:flags).ends_with("""
      09:02:00 show class=Laser P
      09:05:00 show class=Laser
      09:06:00 show class=Finn
      09:07:00 show class=Finn {word}
      09:10:00 show class=Finn
      09:11:00 show
      """)
  })
}

test "`prep` changes the next fleet's flag until its preparatory time, and sends nothing" {
  with_timer("Laser 09:06 Z\nFinn 09:11", timer => {
    expect order_at(timer, "09:00:30", "prep\nprep X\nPREP p") == """
      09:00:30 refused: a preparatory flag is P, I, Z, U or black
      09:00:30 refused: a preparatory flag is P, I, Z, U or black
      09:00:30 accepted: prep
      09:00:30 starts: Laser 09:06:00, Finn 09:11:00
      """
    expect Boat.received().is_empty()
    expect order_at(timer, "09:01:59.800", "prep i").ends_with("Laser 09:06:00 I, Finn 09:11:00")
    expect order_at(timer, "09:02:01", "prep u") == "09:02:01 refused: too late to change the flag"
    expect done_by(:flags) == "09:01:00 show class=Laser\n09:02:00 show class=Laser I"
    expect order_at(timer, "09:11:01", "prep u\nprep") == """
      09:11:01 refused: all fleets have started
      09:11:01 refused: a preparatory flag is P, I, Z, U or black
      """
  })
}

test "each fleet keeps the flag that was chosen for it, through a recall and a postponement" {
  with_timer("Laser 09:06\nFinn 09:11", timer => {
    _ = order_at(timer, "09:06:10", "prep z\nrecall\nprep u")
    _ = order_at(timer, "09:06:59.500", "resume")
    _ = order_at(timer, "09:10:00", "postpone")
    expect last_line(order_at(timer, "09:10:59.500", "resume"))
      == "09:10:59 starts: Laser 09:17:00 U, Finn 09:22:00 Z"
  })
}

test "`prep` leaves a signal that's under way alone" {
  with_timer(timer => {
    Boat.set(:horn, :slow(600ms))
    _ = order_at(timer, "09:00:10.100", "prep u")
    _ = order_at(timer, "09:00:20", "postpone")
    _ = order_at(timer, "09:00:20.200", "prep z")
    wait(1s)
    expect done_by(:horn) == "09:00:10 sound one\n09:00:20 sound two"
    expect timer.stdout().count("accepted: prep") == 2 and timer.stdout().count(" signal: ") == 2
  })
}

test "the preparatory flag can't be changed while a start is in doubt, but can after a recall" {
  with_start_in_doubt("Finn 10:11", timer => {
    if each(true, false) { _ = order_at(timer, "10:06:03", "postpone") }
    expect order_at(timer, "10:06:05", "prep u") == "10:06:05 refused: too late to change the flag"
    expect order_at(timer, "10:06:06", "recall\nprep u").contains("accepted: prep")
  })
}
