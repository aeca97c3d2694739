const heading = "id,name,days,predecessors\n"

fn mistake_in(text: Str) -> Text {
  _ = parse(text) catch e { return "{e.line}: {e.message}" }
  "none"
}

fn links_to(tasks: [Size]) -> List<Link> { tasks.map(task => Link { task }) }

test "a task has its phases, and predecessors from anywhere in the file" {
  text = """
    Phase, ID ,Name,Days,Predecessors,Owner
    Build > Walls,b,"Bricks, outer",5,"a, c;a",Ann
    ,,,,,
    ,a,Dig, 3 ,,Bo
    Build,c,,0,a,
    """
  expect parse(text) == [
    Task {
      id: "b",
      name: "Bricks, outer",
      phases: ["Build", "Walls"],
      days: 5,
      after: links_to([1, 2]),
    },
    Task { id: "a", name: "Dig", phases: [], days: 3, after: [] },
    Task { id: "c", name: "c", phases: ["Build"], days: 0, after: links_to([1]) },
  ]
}

test "a spreadsheet's semicolons, tabs, CR LF and byte-order mark are understood" {
  text = "\u{feff}id|name|days|predecessors\r\na|A|1|\r\nb|B|1|\r\nc|C|1|a,b\r\n"
  expect parse(text.replace("|", each(";", "\t")))[2].after == links_to([0, 1])
}

test "days that aren't a whole number in range are refused" {
  days = each("", "-1", "1.5", "3d", "3652426", "99999999999999999999")
  expect mistake_in("{heading}a,A,{days},") == "2: days has to be a whole number from 0 to 3652425"
}

test "a mistake is reported with its line" {
  expect mistake_in(heading) == "1: there are no tasks"
  expect mistake_in("") == "1: there is no column called id"
  expect mistake_in("id,name,days\na,A,1") == "1: there is no column called predecessors"
  expect mistake_in("{heading}a,A,1,\n\na,B,1,") == "4: the id a is already used on line 2"
  expect mistake_in("{heading}a,A,1,\nb,B,1,a+2") == "3: the predecessor a+2 isn't in this list"
  expect mistake_in("{heading}a b,A,1,")
    == "2: an id has to be one word, with no comma or semicolon"
  expect mistake_in("{heading}a,A,1,\nb,B,1,a,a").starts_with("3: ")
}

test "any text is read or refused" (text: Text) { _ = mistake_in(heading + text) }

test "a line break in a cell reads as a space" {
  text = "phase,{heading}\"Site\nworks\",a,\"Dig the \r\n\nfootings\",3,"
  expect parse(text).map(task => (copy task.phases[0], copy task.name))
    == [("Site works", "Dig the footings")]
}

test "a date is optional, and has to be real" {
  dated = "id,name,days,predecessors,Not_Before\na,A,3,,\nb,B,5,a,"
  expect parse("{dated} 1970-01-03 ").map(task => task.not_before) == [none, 2]
  date = each("2027-02-30", "2027-3-1", "1 March", "10000-01-01", "2027-03-01 09:00")
  expect mistake_in(dated + date) == "3: {date} isn't a date such as 2027-03-01"
}
