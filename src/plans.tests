import ./crossings { parade_at }

test "each float has a plan, rearmost first, while a unit ahead of it hasn't crossed" {
  // Unit 2 has crossed at 43 s, unit 4 at 55.5 s and unit 7 at 75 s.
  (time, halts) = each((42s, "8 6 5 3"), (43s, "8 6 5"), (56s, "8 6"), (74s, "8"), (75s, ""))
  expected: List<Plan> = [:all_march, :all_break_step]
  expect worth_trying(parade_at(:carnival, time).procession.units)
    == expected + halts.words().filter_map(number => number.to_int()).map(n => :halt_from(n - 1))
}

test "a float that leads has no plan" {
  expect worth_trying(Parade.new([:float, :band]).procession.units) == [:all_march, :all_break_step]
}
