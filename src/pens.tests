// Lots of several head, which are weighed together and judged by the head.
import server/scenarios
import ./account { joined }
import ./board
import ./main { play }
import ./progress { standing_of }
import ./yard { open_yard }

with scenarios

test "a pen is judged by the head, and is one estimate among the ten" {
  play(() => {
    (yard, ann) = (open_yard(), joined("ann"))
    for sold in 1..=10 {
      _ = yard.sell_pen(12, 504, [(ann, 42)])
      lambs = standing_of(ann, "Lambs")
      expect lambs.close_count == sold and (lambs.sign_off is none) == (sold < 10)
    }
  })
}

test "a reading or a correction that would average less than 1 is refused" {
  play(() => {
    yard = open_yard()
    pen = copy yard.list("Lambs", head: 11)[0]
    yard.close(pen)
    too_light = "With 11 head, the average weight would be less than 1."
    expect yard.weigh(pen, 10.9) fails e and e.message == too_light
    yard.weigh(pen, 11)
    expect yard.correct(pen, 11, 10.9) fails e and e.message == too_light
  })
}
