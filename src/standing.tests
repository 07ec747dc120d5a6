import ./site { PlaceId }

fn course_of(places: [Metres], take cables: List<Allowance>, slack: Metres = 0) -> Course {
  Course { stops: places.map(along => Stop { spot: :at(PlaceId(0)), along }), cables, slack }
}

fn made(limit: Metres) -> Allowance { Allowance { limit, reach: limit } }

test "a spaced stance gives way to one with fewer adapters along the way" {
  course = course_of([0, 8, 11, 25, 39], [made(15), made(15), made(20)])
  spaced = course.spaced(:even)
  expect spaced.ends == [8, 21, 39] and spaced.cost.midway_adapters == 1
  expect course.tidiest(spaced).ends == [11, 25, 39]
}

test "a spaced stance is kept if no other has fewer adapters along the way" {
  course = course_of([0, 18], [made(10), made(10)])
  expect course.tidiest(course.spaced(:even)).ends == [9, 18]
}

test "there's less strain when the cable with the higher limit takes the long stretch" {
  course = course_of([0, 8], [made(10), made(70)])
  expect course.cost_after(Cost {}, 1, 0, 8).strain < course.cost_after(Cost {}, 0, 0, 8).strain
}
