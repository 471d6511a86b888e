import ./fixtures { north, promise_of, today }

const holdings_header = "publisher,journal,from,to,embargo\n"
const samples_header = "publisher,journal,date,volume,issue,article\n"

fn load(holdings: Str, samples: Str = samples_header) -> List<Journal> {
  var catalog = Catalog.new([north()])
  catalog.add_holdings(holdings)
  catalog.add_samples(samples)
  catalog.journals(today).flat_map(held => held.1)
}

fn problem(holdings: Str, samples: Str = samples_header) -> Text {
  _ = load(holdings, samples) catch e { return e.message }
  "none"
}

test "rows of one journal are joined, however its name is capitalized" {
  journals = load(
    holdings_header + "North,Tides,1990,1995-06,\n,,,,\nnorth, TIDES ,2000,,P6M\n",
    samples_header
      + "North,tides,2001,2,1,/b\nNorth,Tides,1991,1,1,/a1\nNorth,Tides,1991,1,1,/a2\n"
      + "North,Dunes,1991,1,1,/d\nSouth,Tides,1991,1,1,/s\n",
  )
  expect journals.size == 1 and journals[0].title == "Tides"
  expect journals[0].promises == [promise_of("1990", "1995-06"), promise_of("2000", "", "P6M")]
  expect journals[0].entries.map(entry => "{entry.listing.issue}: {entry.listing.samples.size}")
    == ["1991 vol. 1 no. 1: 2", "2001 vol. 2 no. 1: 1"]
}

test "a file may have tabs, a byte-order mark and columns of its own" {
  text = "\u{feff}Journal\tCost\tPublisher\tFrom\tTo\tEmbargo\r\nSand, Sea\t9\tNorth\t\t\t\r\n"
  expect load(text)[0].title == "Sand, Sea"
}

test "a mistake is reported with its line" {
  expect problem(holdings_header + "South,Tides,,,")
    == "line 2: South isn't in the publishers' file"
  expect problem(holdings_header + "North,Tides,2001,2000,")
    == "line 2: the range ends before it begins"
  expect problem(holdings_header + "North,Tides,,,6 months").starts_with("line 2: the embargo must")
  expect problem(holdings_header + "North,Tides,98,,").contains("must be a date such as")
  expect problem(
    holdings_header + "North,Tides,,,",
    samples_header + "North,Tides,1998,,,//x.example/",
  ) == "line 2: //x.example/ isn't on the site of North"
  expect problem(each("", holdings_header)) == "there are no holdings"
}

test "a column that's missing isn't taken as empty" {
  header = each("publisher,journal,from,to,embargos", "publisher,journal,start,to,embargo")
  expect problem(header + "\nNorth,Tides,1990,,P1Y") != "none"
}
