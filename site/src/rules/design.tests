import ./code
import ./examples { Example }
import ./findings
import ./names { NameError }
import ./pictures { picture_of }
import ./sheet
import ./track { Track }

test "a new region takes a removed one's id, but none of its paint" {
  var design = Example.magazine.design()
  design.remove_region(1)
  expect design.regions.add("hero") == 1
  expect design.layouts.all.map(layout => picture_of(layout.grid))
    == ["aa/cc/../ee", "aaa/.../ccd/eee", "aaaa/.ccd/.ccd/.eee"]
}

test "two regions can't have one name" {
  var regions = Example.magazine.design().regions
  expect regions.add("menu") fails NameError.taken
  expect regions.rename(0, "menu") fails NameError.taken
  regions.rename(1, "menu")
  regions.move(0, 2)
  expect regions.all.map(region => region.name).join(" ") == "menu article header sidebar footer"
}

test "the magazine's rows fit or share, and no other example has one that fits" (example: Example) {
  rows = example.design().layouts.all.flat_map(layout => layout.grid.rows)
  if example is :magazine {
    expect rows.filter(row => row is not :share(_))
      == [72, 64, 72, 88, 64, 80, 96, 88].map(least => Track.fit(least))
  } else {
    expect not rows.any(row => row is :fit(_))
  }
}

test "every example reads back" (example: Example) {
  expect read_design(json.encode(example.design())) == example.design()
}

test "a file that breaks a rule is refused" {
  text = json.encode(Example.magazine.design())
  (right, wrong) = each(
    ("[0,600,1024]", "[0,600,600]"),
    ("[0,600,1024]", "[100,600,1024]"),
    (`"name":"menu"`, `"name":"header"`),
    (`"name":"menu"`, `"name":"a}b"`),
    ("[2,2,3]", "[2,2]"),
    ("[2,2,3]", "[2,2,9]"),
  )
  expect text.contains(right)
  expect read_design(text.replace(right, wrong)) is none
}

// Whether a design opens if it has just this column and this row.
fn opens_with(column: Str, row: Str) -> Bool {
  grid = `{"columns":["column"],"rows":["row"],"owners":[[null]]}`
  text = `{"regions":{"all":[]},"layouts":{"all":[{"name":"Only","grid":GRID}],"starts":[0]}}`
  read_design(text.replace("GRID", grid.replace(`"column"`, column).replace(`"row"`, row)))
    is not none
}

test "a file may have a fitting row with a least height in range, but no fitting column" {
  even = `{"share":1}`
  expect opens_with(even, `{"fit":0}`) and opens_with(even, `{"fit":4000}`)
  expect not opens_with(even, each(`{"fit":-1}`, `{"fit":4001}`, `{"fixed":80,"fit":80}`))
  expect not opens_with(`{"fit":0}`, even)
}

test "a file may have a least width in range, but only on a sharing column" {
  even = `{"share":1}`
  expect opens_with(`{"share_at_least":[24,4000]}`, even)
  expect not opens_with(even, `{"share_at_least":[1,200]}`)
  expect not opens_with(
    each(
      `{"share_at_least":[1,-1]}`,
      `{"share_at_least":[1,4001]}`,
      `{"share_at_least":[25,200]}`,
      `{"fixed":[80,200]}`,
    ),
    even,
  )
}

test "a file's maximum page width has to be in range" {
  (most, is_allowed) = each((0, false), (1, true), (4000, true), (4001, false))
  text =
    json.encode(Example.magazine.design()).replace(`"gap":24`, "\"gap\":24,\"max_width\":{most}")
  expect (read_design(text) is not none) == is_allowed
}

test "a damaged file is refused, or else can be checked and written out" (at: u16, byte: u8) {
  var bytes = json.encode(Example.magazine.design()).into_bytes()
  bytes[at % bytes.size] = "0123456789-,]}\"a".bytes[byte % 16]
  opened = read_design(bytes.utf8_lossy()) else return
  has_error = findings.report(opened).any(entry => entry.finding.severity() is :error)
  expect (sheet.sheet_for(opened).map(rules => code.whole_page(rules)) is none) == has_error
}
