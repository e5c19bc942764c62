fn chosen(zones: [Text], asked: [Text]) -> List<Driver> {
  drivers_for(Posting { signs: [], zones }, asked)
}

test "there's a driver without a permit, and one for each permit that counts" {
  expect chosen([], []) == [:anyone]
  expect chosen(["A"], []) == [:without(["A"]), :holding(["A"])]
  expect chosen(["A", "B"], []) == [:without(["A", "B"]), :holding_alone("A"), :holding_alone("B")]
}

test "permits that are asked about make the only driver, whether or not they count" {
  expect chosen([], ["C"]) == [:holding(["C"])]
  expect chosen(["A", "B"], ["C", "A"]) == [:holding(["C", "A"])]
}
