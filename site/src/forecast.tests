import ./games { careless_springs }

test "over many games, the pups save about as much as was forecast" {
  set_time_limit(2m)
  var saved = 0, expected = 0
  for seed in 0..40 {
    for spring in careless_springs(seed) {
      var autumn = copy spring
      autumn.play(:welcome_litters)
      found = outcome(spring, autumn) else continue
      saved += found.saved * odds.whole
      expected += found.expected
    }
  }

  expect saved > 1000 * odds.whole and (saved - expected).abs() < expected / 40
}
