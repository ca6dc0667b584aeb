const time = "2027-01-07T15:07:00.5Z"

test "each prefix is removed at most once, and only in its turn" {
  expect strip("{time} ##[warning]  12>  a") == "  a"
  expect strip("{time} {time} a") == "{time} a"
  expect strip("##[error]##[warning]a") == "##[warning]a"
  expect strip("1>2>a") == "2>a"
  expect strip("##[error]{time} a") == "{time} a"
  expect strip("1>##[error]a") == "##[error]a"
  expect strip("{time}  ##[error]a") == " ##[error]a"
}

test "a time with any character missing or wrong isn't a prefix" {
  line = "{each("2027-01-07T15:07:00Z", "[2027-01-07T15:07:00Z]")} a"
  at = each(0..line.size - 1)
  spoiled = line[..at] + each("", "x", "é") + line[at + 1..]
  expect strip(spoiled) == spoiled
}

test "no other prefix is removed" {
  line = each(
    "2027-01-07T15:07:00.Z a",
    "2027-01-07T15:07:00,5Z a",
    "2027-01-07T15:07:00+01:00 a",
    "2027-01-07T15:07",
    " {time} a",
    "{time}\ta",
    "{time}##[error]a",
    "##[debug]a",
    "> a",
    "1 >a",
    "1:2>a",
    "\t1>a",
  )
  expect strip(line) == line
}
