// The shapes of test/long_groups.stet that take too long for the gate. Build it and run it by hand.
import random
import ../test/long_groups { Marks, check, filled }

fn main() {
  index = filled()
  var rng = random.new(1)
  for marks in [Marks.own_group, :among_ids, :everywhere] { check(index, edit rng, 16, marks) }
}
