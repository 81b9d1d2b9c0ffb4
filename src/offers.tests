import ./fixtures { house_system }
import ./quote

test "a change that cures the shower but starves a closed faucet isn't offered" {
  rough = "size old38 38 1\nfriction old38 20:900\nfitting old38 elbow 1 1"
  system = house_system(["shower"], rough)
  stand = Stand { height: 2, price: 2100 }
  expect verify(system, Remedy { stand }) is not none
  expect verify(system, Remedy { stand, new_sizes: Map.of_pairs([(3, "old38")]) }) is none
}

// The search only looks at heads, so it proposes the lower stands too.
test "a stand that leaves a parapet above the water isn't offered" {
  system = house_system(["hose"], "pipe over cu25\nrise 1.8\ndrop 9\nfaucet hose 4 1")
  expect compare(system).offers.map(offer => offer.change.stand?.height) == [2, 4]
}

test "a stand that's no taller than the present one isn't tried" {
  comparison = compare(house_system(["shower"], "tank stand 2 low 0.15 full 1.2"))
  expect comparison.offers.filter_map(offer => offer.change.stand?.height) == [4]
  expect comparison.uncured.is_empty()
}

test "the installer is told when the search was cut short, and only then" {
  was_cut_short = each(true, false)
  listing = quote.remedies(Comparison { ..compare(house_system(["shower"])), was_cut_short })
  expect listing.contains("too many choices to try them all") == was_cut_short
}

test "short tables are named after the missing prices, and before a search that was cut short" {
  system = house_system(["shower"], "size cu25 26.8\nfriction cu25 4:0.1")
  lines = quote.remedies(Comparison { ..compare(system), was_cut_short: true }).lines()
  expect lines.last_items(4)[..3] == [
    "  your tables have no price for cu25, which may hide a remedy",
    "  your tables have no friction for cu25 at 8 L/min, which may hide a remedy",
    "  there were too many choices to try them all, which may hide a remedy",
  ]
}
