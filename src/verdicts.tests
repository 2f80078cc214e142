const header = "picture,clump,row,column,x,y,cells\n"

fn complaint(contents: [u8]) -> Text {
  _ = read(contents) catch e { return "{e.line}: {e.reason}" }
  "none"
}

test "a spreadsheet's file is read, with any line breaks and blank lines" {
  lines: List<Text> = [
    "",
    `"picture",clump,row,column,x,y,cells`,
    "a.png,2,3,4,142,0,100000",
    ",,,,,,",
    " ",
    `"day 2, ""last"".png",1,"2",3,114,52,0`,
  ]
  text = each("", "\u{feff}") + lines.join(each("\n", "\r\n", "\r")) + each("", "\r\n\r\n")
  expect read(text) == [
    Verdict {
      line: 3,
      picture: "a.png",
      clump: 2,
      square: Square { row: 3, column: 4 },
      x: 142,
      y: 0,
      cells: 100_000,
    },
    Verdict {
      line: 6,
      picture: `day 2, "last".png`,
      clump: 1,
      square: Square { row: 2, column: 3 },
      x: 114,
      y: 52,
      cells: 0,
    },
  ]
}

expect read(header).is_empty()

test "the headings have to come first" {
  text = each(
    "",
    "a.png,1,1,1,5,5,2\n",
    "picture,clump,column,row,x,y,cells\n",
    header.replace(",", ";"),
  )
  expect complaint(text) == "1: the headings have to be picture,clump,row,column,x,y,cells"
}

test "a malformed line is named" {
  for (line, reason) in [
    ("a.png,1,1,1,5,5", "it has to have 7 columns, and has 6"),
    ("a.png,1,1,1,5,5,1,000", "it has to have 7 columns, and has 8"),
    (",1,1,1,5,5,2", "the picture has to be a name without its folder"),
    ("day/a.png,1,1,1,5,5,2", "the picture has to be a name without its folder"),
    ("a.png,0,1,1,5,5,2", "the clump, row and column have to be whole numbers from 1"),
    ("a.png,1,B,1,5,5,2", "the clump, row and column have to be whole numbers from 1"),
    ("a.png,1,1,,5,5,2", "the clump, row and column have to be whole numbers from 1"),
    ("a.png,1,1,1,5.5,5,2", "x and y have to be whole numbers from 0"),
    ("a.png,1,1,1,5,-5,2", "x and y have to be whole numbers from 0"),
    (`"a.png,1,1,1,5,5,2`, "a quote isn't closed"),
  ] {
    expect complaint("{header}\nb.png,1,1,1,5,5,2\n{line}\n") == "4: {reason}"
  }
}

test "a clump with no number of cells isn't taken for dirt" {
  cells = each("", "?", "-1", "2.5", "100001", "99999999999999999999")
  expect complaint("{header}a.png,1,1,1,5,5,{cells}")
    == "2: the cells have to be a whole number from 0 to 100,000"
}

test "a name in another encoding isn't guessed at" {
  name: List<u8> = [0xe9]
  expect complaint(concat([header, name, ".png,1,1,1,5,5,2\n"]))
    == "2: it isn't UTF-8, so save the file as CSV UTF-8"
}

test "a picture, clump and square may only be given once, however they're written" {
  first = "{header}\u{e9}.png,1,2,3,5,5,2\n"
  repeat = each("\u{e9}.png,1,2,3,5,5,2", "\"\u{e9}.png\",01,2,3,6,6,0", "e\u{301}.png,1,2,3,5,5,2")
  expect complaint(first + repeat) == "3: it repeats the picture, clump and square of line 2"
  other = each("e.png,1,2,3", "\u{e9}.png,2,2,3", "\u{e9}.png,1,3,3", "\u{e9}.png,1,2,2")
  expect read("{first}{other},5,5,2").size == 2
}

test "a picture gets only the verdicts that have its name" {
  names = ["a.png", "A.png", "a.pgm", "a", "aa.png", " a.png", "\u{623}.png"]
  given = read(header + names.map(name => "{name},1,1,1,5,5,2\n").join(""))
  expect about(given, "a.png").map(verdict => verdict.line) == [2]
  expect about(given, each("\u{623}.png", "\u{627}\u{654}.png")).map(verdict => verdict.line) == [8]
}

test "any bytes after the headings are read or refused" (rest: List<u8>) {
  _ = complaint(concat([header, rest]))
}
