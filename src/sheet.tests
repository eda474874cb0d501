import ./samples { dimension, dimensions, gap, named }

fn seal_in_body() -> Sheet {
  Sheet {
    dimensions: dimensions(["body a b 10 0.1", "seal a c 2 0.1"]),
    bought_in: [named("Seal")],
  }
}

test "a part is bought in however it's spelled" {
  var sheet = seal_in_body()
  expect sheet.is_bought_in(named("SEAL")) and not sheet.is_bought_in(named("body"))
  sheet.toggle_bought_in(named("seal"))
  sheet.toggle_bought_in(named("body"))
  expect sheet.bought_in == [named("body")]
}

test "a bought-in part stays bought in under a new name" {
  var sheet = seal_in_body()
  sheet.replace_dimension(1, dimension("washer a c 2 0.1"))
  expect sheet.is_bought_in(named("washer")) and sheet.dimensions[1].part == named("washer")
}

test "moving a dimension to another part leaves that part's mark alone" {
  var sheet = seal_in_body()
  sheet.replace_dimension(1, dimension("body a c 2 0.1"))
  expect not sheet.is_bought_in(named("body"))
}

test "lengths are shown to the smallest unit that was entered" {
  var sheet = seal_in_body()
  expect sheet.places() == 2
  sheet.dimensions.push(dimension("pin c d 1 +0.005/0"))
  expect sheet.places() == 3
  sheet.gaps.push(gap("a", "b", none, 0.0001))
  expect sheet.places() == 4
}
