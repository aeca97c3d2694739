import random

const heading = "id,name,days,predecessors\n"

fn mistake_in(text: Str) -> Text {
  _ = parse(text) catch e { return "{e.line}: {e.message}" }
  "none"
}

fn links_to(tasks: [Size]) -> List<Link> { tasks.map(task => Link { task }) }

test "a task has its phases, and predecessors from anywhere in the file" {
  text = """
    Phase, ID ,Name,Days,Predecessors,Owner
    Build > Walls,b,"Bricks, outer",5,"a, c;a",Ann
    ,,,,,
    ,a,Dig, 3 ,,Bo
    Build,c,,0,a,
    """
  expect parse(text) == [
    Task {
      id: "b",
      name: "Bricks, outer",
      phases: ["Build", "Walls"],
      days: 5,
      after: links_to([1, 2]),
    },
    Task { id: "a", name: "Dig", phases: [], days: 3, after: [] },
    Task { id: "c", name: "c", phases: ["Build"], days: 0, after: links_to([1]) },
  ]
}

test "a spreadsheet's semicolons, tabs, CR LF and byte-order mark are understood" {
  text = "\u{feff}id|name|days|predecessors\r\na|A|1|\r\nb|B|1|\r\nc|C|1|a,b\r\n"
  expect parse(text.replace("|", each(";", "\t")))[2].after == links_to([0, 1])
}

test "days that aren't a whole number in range are refused" {
  days = each("", "-1", "1.5", "3d", "3652426", "99999999999999999999")
  expect mistake_in("{heading}a,A,{days},") == "2: days has to be a whole number from 0 to 3652425"
}

test "a mistake is reported with its line" {
  expect mistake_in(heading) == "1: there are no tasks"
  expect mistake_in("") == "1: there is no column called id"
  expect mistake_in("id,name,days\na,A,1") == "1: there is no column called predecessors"
  expect mistake_in("{heading}a,A,1,\n\na,B,1,") == "4: the id a is already used on line 2"
  expect mistake_in("{heading}a,A,1,\nb,B,1,a2") == "3: the predecessor a2 isn't in this list"
  expect mistake_in("{heading}a b,A,1,")
    == "2: an id has to be one word, with no comma or semicolon"
  expect mistake_in("{heading}a,A,1,\nb,B,1,a,a").starts_with("3: ")
}

test "any text is read or refused" (text: Text) { _ = mistake_in(heading + text) }

test "a line break in a cell reads as a space" {
  text = "phase,{heading}\"Site\nworks\",a,\"Dig the \r\n\nfootings\",3,"
  expect parse(text).map(task => (copy task.phases[0], copy task.name))
    == [("Site works", "Dig the footings")]
}

test "a date is optional, and has to be real" {
  dated = "id,name,days,predecessors,Not_Before\na,A,3,,\nb,B,5,a,"
  expect parse("{dated} 1970-01-03 ").map(task => task.not_before) == [none, 2]
  date = each("2027-02-30", "2027-3-1", "1 March", "10000-01-01", "2027-03-01 09:00")
  expect mistake_in(dated + date) == "3: {date} isn't a date such as 2027-03-01"
}

// The links of a task that lists these words, after tasks with these ids.
fn links_in(ids: Str, words: Str) -> Text {
  tasks = parse("{heading}{ids.words().map(id => "{id},,1,\n").join("")}last,,1,{words}")
  tasks[tasks.size - 1].after
    .map(link => "{tasks[link.task].id} {link.from.name} {link.lag}")
    .join(", ")
}

test "a link may have a kind, a lag or both" {
  expect links_in("a b c d e", "a+2 bFS-3 cSS dSS+3 eFS")
    == "a end 2, b end -3, c start 0, d start 3, e end 0"
  expect links_in("a", "a aFS+0 a-0 aFS") == "a end 0"
  expect links_in("1 é", "1-1 éSS-010") == "1 end -1, é start -10"
}

test "the longest id that leaves a valid ending is taken" {
  expect links_in("a a-2", "a-2") == "a-2 end 0"
  expect links_in("a a-2", "a-2+1 a-21") == "a-2 end 1, a end -21"
  expect links_in("a aSS", "aSS+3") == "aSS end 3"
  expect links_in("a aSS aS", "aSSSS aFS") == "aSS start 0, a end 0"
  expect links_in("a aS aSS+", "aSS+3") == "a start 3"
}

test "any other ending is a mistake" {
  ending = each("FF", "SF+1", "+", "+1.5", "SS3", "+2SS", "+-1", "+1+1", "FSSS", "+2d")
  expect mistake_in("{heading}a,A,3,\nb,B,5,a{ending}")
    == "3: the predecessor a{ending} isn't in this list, and {ending} isn't an ending such as +2, FS-3, SS or SS+3"
  word = each("ass", "z+2", "+2", "SS")
  expect mistake_in("{heading}a,A,3,\nb,B,5,{word}")
    == "3: the predecessor {word} isn't in this list"
}

test "two different links to one predecessor are a mistake" {
  word = each("aSS", "a+1")
  expect mistake_in("{heading}a,A,3,\nb,B,5,a {word}")
    == "3: {word} is a second, different link to the same predecessor"
}

test "a lag of more than 10,000 years is refused, as such a task is" {
  expect mistake_in("{heading}a,A,3,\nb,B,5,a{each("+", "-")}{each("3652426", "9".repeat(20))}")
    == "3: a lag has to be from -3652425 to +3652425 days"
}

test "a heading's case, spaces, hyphens and underscores don't matter" {
  written = each("Not before", "not-before", "NotBefore", "not_before\u{a0}")
  expect parse("id,name,days,predecessors,{written}\na,A,5,,1970-01-03")[0].not_before == 2
}

const fillers: [Str; 8] = [" ", "\u{a0}", "\u{202f}", "\u{feff}", "-", "\u{2010}", "\u{2011}", "_"]

// The heading's letters in any case, with any spaces, hyphens and underscores around them.
fn respelled(edit rng: random.Rng, column: Str) -> Text {
  var written = ""
  for letter in column.replace("_", "").char_list().map(char => "{char}") + [""] {
    while rng.below(4) == 0 { written.add(fillers[rng.below(fillers.size)]) }
    written.add(if rng.below(2) == 0 { letter } else { letter.upper_ascii() })
  }

  written
}

test "however its headings are spelled, a list reads the same, and has no column twice" (
  seed: u64,
) {
  var rng = random.new(seed)
  usual = "phase,id,name,days,predecessors,not_before"
  rows = ["P,a,Dig,3,,2027-03-01", "Q,b,Pour,2,a,"]
  written = usual.split(',').map(column => respelled(edit rng, column)).join(",")
  expect parse("{written}\n{rows.join("\n")}") == parse("{usual}\n{rows.join("\n")}")

  for column in usual.split(',') {
    expect mistake_in("{written},{respelled(edit rng, column)}\n{rows.join(",\n")},")
      == "1: two columns have the same name"
  }
}

test "other columns are ignored, even if their headings are alike" {
  text = "id,name,days,predecessors,Not before (old),Cost code,cost_code,-,_\na,A,5,,x,x,x,x,x"
  expect parse(text) == parse("{heading}a,A,5,")
}
