import ./samples { problems_in }

test "reads a list as a spreadsheet saves it" {
  expect parse("\u{feff}Volume, Last_Leaf,shelf\r\nkha, 12,top\r\n,,\r\nka,3,\r\n")
    == [Volume { name: "kha", last_leaf: 12 }, Volume { name: "ka", last_leaf: 3 }]
}

test "reports every bad row" {
  expect problems_in(() => parse("volume,last_leaf\nka,3\nka,4\nkha,0\nga,100000\n")) == [
    "volumes.csv:3: volume ka is listed twice",
    "volumes.csv:4: '0' isn't a number from 1 to 99,999",
    "volumes.csv:5: '100000' isn't a number from 1 to 99,999",
  ]
}

test "reports a sheet that has the wrong shape" {
  expect problems_in(() => parse("volume\nka\n"))
    == ["volumes.csv:1: there's no column 'last_leaf'"]
  expect problems_in(() => parse("volume,last_leaf\n\"ka,3\n"))
    == ["volumes.csv:2: a quote isn't closed"]
}

test "a volume has a title page just if it says yes, in either case" {
  listed = "volume,last_leaf,Title_Page\na,1,yes\nb,1, YES \nc,1,yEs\nd,1,no\ne,1,No\nf,1,\n"
  expect parse(listed).map(volume => volume.has_title_page)
    == [true, true, true, false, false, false]
}

test "anything else in title_page is a mistake" {
  cell = each("1a", "y", "true", "yes no", "-")
  expect problems_in(() => parse("volume,last_leaf,title_page\nka,1,{cell}\n"))
    == ["volumes.csv:2: 'title_page' has to be yes, no or empty, and not '{cell}'"]
}
