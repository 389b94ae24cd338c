import ./helpers { park, person }

test "names and choices are written exactly" {
  voter = person("Ng, \"Al\"", votes: [(1, "+1")])
  expect vote_rows(Register([voter]), park())
    == `park,"Ng, ""Al""",+1,personal,"Ng, ""Al""",0,,` + "\n"
}

test "a name or a choice can't forge a row" {
  (name, choice) = ("bo,no\npark,ann", "no\"\r\npark,ann,no")
  members = [person("ann", votes: [(1, choice)]), person(name, delegates: [(1, 0)])]
  file = contents(Register(members), [park()]).utf8_lossy()
  expect csv.rows(file, ',').map(row => (row[1], row[2]))
    == [("member", "choice"), ("ann", choice), (name, choice)]
}
