import ./review { Timing, review, straight_home }

test "a needless high step's tag says so, then says if it was early or late, and is never spot on" {
  (is_needless, early_by, tag) = each<(Bool, Int?, Text?)>(
    (true, some(21), some("needless, 21 cm early")),
    (true, some(-21), some("needless, 21 cm late")),
    (true, some(20), some("needless")),
    (true, some(-20), some("needless")),
    (true, none, some("needless")),
    (false, some(-21), some("21 cm late")),
    (false, some(20), some("spot on")),
    (false, none, none),
  )
  step = review(straight_home([4])).high_steps[0]
  timing =
    early_by.map(it => Timing { ..(step.timing else panic("it cleared a rope")), early_by: it })
  expect high_step_tag(HighStep { ..step, is_needless, timing }) == tag
}

expect habit([90, 90]) is none

expect habit([-30, -60, 0])
  == "Your last 3 answers were 30 cm off on average, and leaned 30 cm further."

expect habit([-70, 70, 0])
  == "Your last 3 answers were 47 cm off on average, and leaned neither way."

expect memory_story([-70, 70]) == "You were 70 cm off on average, and leaned neither way."
expect listed([]) == "nobody" and listed(["Olaf"]) == "Olaf"
expect listed(["Olaf", "Dev twice", "Yuki"]) == "Olaf, Dev twice and Yuki"
expect [21, -21, 20, -20].map(error_tag) == ["21 cm closer", "21 cm further", "spot on", "spot on"]
expect [113, -28, 20].map(timing_tag) == ["113 cm early", "28 cm late", "spot on"]
