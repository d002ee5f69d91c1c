import ./core { sample_core }
import ./dating { date_ash }
import ./marks { Marks }

expect meters(1284.0) == "1.28 m"
expect [2, 0, -3].map(signed) == ["+2", "0", "−3"]

fn verdict_on(depths: [Int]) -> Text { verdict(date_ash(sample_core(), Marks.at(depths))) }

test "a lucky count isn't called a perfect one" {
  expect verdict_on([70, 170, 270, 370, 428, 510])
    == "You said 2020. You found all 6 winters and nothing fooled you: a perfect count."
  expect verdict_on([70, 170, 220, 370, 428, 510])
    == "You said 2020, but only because your slips canceled out. You found 5 of the 6 winters."
}

test "missed winters make the ash too young" {
  expect verdict_on([70, 170])
    == "You said 2024, which makes it 4 years too young. You found 2 of the 6 winters."
}
