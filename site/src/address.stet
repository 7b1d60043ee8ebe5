// The eclipse that the window's address names, as in "?eclipse=42".
import router
import ./rules/world { Seed }

pub fn eclipse() -> Seed? { Seed.of(try (try router.query("eclipse")).to_int()) }

// Without this, a reload would open whichever eclipse any window saved last.
pub fn name(seed: Seed) {
  if eclipse() != seed { router.replace("?eclipse={seed}") }
}
