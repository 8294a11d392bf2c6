import ./plain_search

test "any seed gives a yard of the right size, which its solution clears" (seed: Int) {
  found = generate(:small, seed) else panic("no yard was found")
  expect Set.of(found.start.roster).size == 5
  first_way = solver.solve(found.start, couples: first_list.couples) else panic("it had no way")
  expect 7 <= first_way.size <= 10
  expect found.par() == plain_search.finishes(found.start).values().min()
  expect found.start.is_cleared_by(found.solution)
}

test "larger yards have more cars, and decoys among them" {
  (scale, cars, compounds) = each((Scale.medium, 6, 7), (Scale.large, 8, 10))
  found = generate(scale, each(0..6)) else panic("no yard was found")
  expect Set.of(found.start.roster).size == cars
  expect words.among(found.start.roster).size >= compounds
}

test "a seed repeats its yard, and another seed doesn't" {
  expect generate(:small, 7) == generate(:small, 7)
  expect generate(:small, 7) != generate(:small, 8)
}
