fn listed(dates: Str) -> Text {
  date_list(dates.words().list().map(word => Date.parse(word) else panic("not a date")))
}

test "dates are listed by runs, with each year once" {
  expect listed("") == ""
  expect listed("2027-03-08") == "Mar 8, 2027"
  expect listed("2027-03-08 2027-03-09 2027-03-10 2027-03-15") == "Mar 8–10, Mar 15, 2027"
  expect listed("2027-03-31 2027-04-01") == "Mar 31 – Apr 1, 2027"
  expect listed("2027-12-31 2028-01-01") == "Dec 31, 2027 – Jan 1, 2028"
  expect listed("2027-03-08 2028-03-09") == "Mar 8, 2027, Mar 9, 2028"
}

test "many scattered dates are summed up" {
  expect listed("2027-03-01 2027-03-03 2027-03-05 2027-03-07 2027-03-09 2027-03-10")
    == "6 days between Mar 1, 2027 and Mar 10, 2027"
}

test "the time left is in hours and minutes" {
  expect [0, 1, 59, 60, 2879].map(time_left)
    == ["under a minute", "1 min", "59 min", "1 h 00 min", "47 h 59 min"]
}

test "a list has 'and' before its last item" {
  items: List<Text> = ["A", "B", "C"]
  expect [0, 1, 2, 3].map(size => and_list(items[..size])) == ["", "A", "A and B", "A, B and C"]
}
