// The forest's number is kept in the page's address, so that a link shares the forest.
import router
import ./forest { Seed }

// This is none if the address has no number, or one that no forest has.
pub fn seed() -> Seed? { Seed.of(try (try router.query("forest")).to_int()) }

pub fn set_seed(number: Seed) { router.replace("?forest={number}") }
