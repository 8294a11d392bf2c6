test "a job's code reads back as that job" {
  code = each("1", "12", "2027-01-08", "small-0", "large-99999")
  job = Job.parse(code) else panic("it wasn't read")
  expect job.code() == code and job.level() is not none
}

test "anything else isn't a job" {
  expect Job.parse(each("", "0", "13", "-1", "huge-4", "small--4", "small-100000", "2027-02-30"))
    is none
}

test "each day has a yard of its own" {
  today = Job.parse("2027-01-08")?.level() else panic("no yard")
  tomorrow = Job.parse("2027-01-09")?.level() else panic("no yard")
  expect today.puzzle != tomorrow.puzzle
}

test "the numbered yards lead on to made-up ones, which keep their size" {
  expect Job.numbered(11).next(5).code() == "12"
  expect Job.numbered(12).next(5).code() == "large-5"
  expect Job.random(:small, 9).next(5).code() == "small-5"
}
