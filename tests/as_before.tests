// A record with no timestamp gets the substitute that it got before timestamps were kept. The
// digests are from the code of that time, so they also change if the drawn worlds do.

import codec
import json
import random
import sha256
import standin { Substitute }
import ./helpers { near_substitute_for, substitute_for }
import ./worlds { draw_crowded_world, draw_world, near_if }

fn digest_of(count: Size, made_from: fn(Int) -> Substitute) -> Text {
  records = List.filled_by(count, seed => made_from(seed).record.json())
  codec.hex(sha256.sha256(records.join("\n"))[..8])
}

const almost_timestamps = `["2026-02-30T09:14:07Z", "2026-11-30T24:00:00Z", "2026-11-30 09:14:07",`
  + `"2026-11-30T09:14:07+01:00", "2026-11-30"]`

test "texts that are almost timestamps get the same substitutes as before" {
  expect digest_of(300, seed => substitute_for(almost_timestamps, [("/*", `"present"`)], seed))
    == "f69bf11c9572b27c"
}

test "so do those that are out of order, and keep their forms" {
  checks = [("", `{"ascending":"*"}`)]
  expect digest_of(300, seed => near_substitute_for(almost_timestamps, checks, seed))
    == "6f22e95c5a637461"
}

test "so does an impossible time that may come out as a real one" {
  checks = [("", `{"pattern":"2026-11-30T\\d\\d:\\d\\d:\\d\\dZ"}`)]
  expect digest_of(300, seed => substitute_for(`"2026-11-30T24:00:00Z"`, checks, seed))
    == "d8897d8b868f2a27"
}

test "drawn records with no timestamp get the same substitutes as before, at any budget" {
  digest = digest_of(2_000, seed => {
    drawn = if seed % 10 == 0 { draw_crowded_world(seed) } else { draw_world(seed) }
    world = near_if(seed % 3 == 0, drawn, seed)
    var rng = random.new(seed)
    budget = if rng.chance(0.25) { rng.below(2_000) } else { standin.default_budget }
    standin.substitute(world.record, world.rules, edit rng, budget)
  })

  expect digest == "4cbb6d0bd431feb8"
}
