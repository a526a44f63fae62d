// For the tests that run the real main on a simulated machine.
import server/scenarios
import ./fixtures { inn, inns, lima_inn, listing, slow_inn }
import ./main

// What the machine's files "catalog" and "feed" hold at the start.
pub data Files { catalog: Text = listing("a") + listing("b") + listing("c"), feed: Text = "" }

pub fn with_files(files: Files, scene: fn()) {
  named = [("catalog", files.catalog.bytes), ("feed", files.feed.bytes)]
  scenarios.run(main.main, autostart: false, files: named, scene)
}

pub const slow_files = Files {
  catalog: inns(4),
  feed: inn(2) + slow_inn(1, 250) + inn(3, 175) + inn(6) + inn(1, 300) + inn(5),
}

// Two workers are stopped in that feed's slow second line, whose hotel comes again later.
pub const stopping = "--workers 2 --delay 0s --deadline 350ms"

// Oslo and Lima each have an addition, a change and a removal.
pub const two_cities = Files {
  catalog: inn(1) + lima_inn(2) + inn(3) + lima_inn(4),
  feed: lima_inn(2, 250) + inn(1, 175) + lima_inn(6) + inn(5),
}
