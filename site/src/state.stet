// The season that's on show. It's named in the address, so a link or a reload gives the same one.
import router
import ./invent/world
import ./rules/study { Study }

type Seed = Int where 1 <= it <= 9999

pub live seed: Seed = Seed.of(router.query("season")?.to_int() else 1) else 1
pub live next_seed = @seed % 9999 + 1

pub live invented = world.invent(@seed)
pub live results = Study(@invented.records)
