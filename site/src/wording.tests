import ./core { sample_core }
import ./dating { date_ash }
import ./marks { Marks }

expect meters(1284.0) == "1.28 m"
expect [Years(2), 0, -3, 0.5, -0.5, -2.5].map(signed) == ["+2", "0", "−3", "+½", "−½", "−2½"]

expect [Years(0), 23.5, 2025.5, 2026.5, 2028].map(counted_year)
  == ["2026", "2002½", "½", "-½", "-2"]

expect [Years(1), -1.5].map(describe_error) == ["1 year too old", "1½ years too young"]

fn verdict_on(depths: [Int]) -> Text { verdict(date_ash(sample_core(), Marks.at(depths))) }

test "a lucky count isn't called a perfect one" {
  expect verdict_on([70, 170, 270, 370, 428, 510])
    == "You said 2020. You found all 6 winters and nothing fooled you: a perfect count."
  expect verdict_on([70, 170, 220, 370, 428, 510])
    == "You said 2020, but only because your slips canceled out. You found 5 of the 6 winters."
}

test "missed winters make the ash too young" {
  expect verdict_on([70, 170])
    == "You said 2024, which makes it 4 years too young. You found 2 of the 6 winters."
}

fn standing_of(sure: [Int], doubts: [Int]) -> Text {
  describe_standing(date_ash(sample_core(), Marks.at(sure + doubts, doubts)))
}

test "an error as big as the margin is within it, either way, and the next isn't" {
  expect standing_of([70, 170, 270, 370, 428], doubts: [120]) == "Within the margin by luck"
  expect standing_of([70, 120, 170, 270, 370, 428], doubts: [510]) == "Within the margin by luck"
  expect standing_of([70, 170, 270, 370], doubts: [120])
    == "Outside the margin, and 1½ years too young"
  expect standing_of([70, 120, 170, 270, 370, 428, 510], doubts: [220])
    == "Outside the margin, and 1½ years too old"
}
