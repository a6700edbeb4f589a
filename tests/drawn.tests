// The package's promises, on drawn records and rules.

import standin
import ./plain { plain_verdicts }
import ./worlds { draw_world }

test "verdicts agree with a plain reading of the rules" (seed: Int) {
  for round in 0..10 {
    world = draw_world(seed *% 10 +% round)
    expect standin.verdicts(world.record, world.rules) == plain_verdicts(world.record, world.rules)
  }
}
