import ./bench { peak, usual_noise }
import ./peaks { Unusable }

fn parse_rows(rows: Str) -> Measurements { parse("volts,order,height\n{rows}", usual_noise) }

test "a height is kept only from the floor up" {
  measured = parse_rows("1.5,0,80\n2,-1,3\n0,2,2.99\n1,3,-0.4\n")
  expect measured.peaks == [
    Peak { volts: 1.5, order: 0, reading: :seen(80.0) },
    Peak { volts: 2.0, order: -1, reading: :seen(3.0) },
    Peak { volts: 0.0, order: 2, reading: :under_floor },
    Peak { volts: 1.0, order: 3, reading: :under_floor },
  ]
  expect measured.top_volts == 2.0 and measured.seen_count() == 2
}

test "columns come in any order, with others among them" {
  measured = parse("height,note,order,volts\r\n 1e2 ,warm, +1, 0.5\r\n", usual_noise)
  expect measured.peaks == [Peak { volts: 0.5, order: 1, reading: :seen(100.0) }]
}

test "a bad cell is refused with its line" {
  row = each(
    "-1,0,5",
    "1,0.5,5",
    "1,10001,5",
    "1,0,",
    "1,0,nan",
    "1,0,1e31",
    "inf,0,5",
    "1e-40,0,5",
  )
  expect parse_rows("1,0,5\n{row}\n") fails csv.RecordError { line: 3, .. }
}

expect parse_rows("") fails Unusable.no_peaks
expect parse_rows("1,0,-20\n2,0,-35\n") fails Unusable.nothing_seen
expect parse_rows("0,0,100\n0,1,0\n") fails Unusable.never_driven

fn parse_labeled(rows: Str) -> Measurements {
  parse("volts,order,height,spectrum\n{rows}", usual_noise)
}

test "labels are trimmed and compared exactly, and their rows needn't be adjacent" {
  measured =
    parse_labeled("1,0,50,b\n2,0,60,B\n3,0,70,01\n1,1,5, b\t\n3,1,7,1\n2.5,0,6,B\u{a0}\n,,,\n")
  expect measured.spectra.map(spectrum => spectrum.label) == ["b", "B"]
  expect measured.left_out == ["01", "1"]
  expect measured.peaks
    == [peak(1.0, 0, 50.0), peak(1.0, 1, 5.0), peak(2.0, 0, 60.0), peak(2.5, 0, 6.0)]
}

test "the column is found as the others are" {
  (heading, is_labeled) = each(
    (" spectrum\t", true),
    ("\u{feff}spectrum", true),
    ("\n\"spectrum\"", true),
    ("Spectrum 2", false),
    ("spectrum 2", false),
  )
  expect parse("{heading},volts,order,height\r\na,1,0,50\r\na,1,1,5\r\n", usual_noise).is_labeled()
    == is_labeled
}

// Every character that Unicode calls white space.
const spaces = " \t\n\u{b}\u{c}\r\u{85}\u{a0}\u{1680}\u{2000}\u{2001}\u{2002}\u{2003}\u{2004}\u{2005}\u{2006}\u{2007}\u{2008}\u{2009}\u{200a}\u{2028}\u{2029}\u{202f}\u{205f}\u{3000}"

fn padding(picks: [u8]) -> Text {
  picks.map(pick => "{spaces.char_list()[pick % spaces.char_count()]}").join("")
}

test "labels are never ignored for capitals or spaces in their heading" (
  before: List<u8>,
  capitals: u8?,
  after: List<u8>,
) {
  word = List
    .filled_by(8, i => {
      "{(if ((capitals else 0) >> i) % 2 == 1 { "SPECTRUM" } else { "spectrum" })[i..i + 1]}"
    })
    .join("")
  heading = "\"{padding(before)}{word}{padding(after)}\""
  alone = "volts,order,height,{heading}\n1,0,50,a\n1,1,5,a\n"
  if word == "spectrum" and padding(before + after).bytes.all(byte => byte is ' ' | '\t') {
    expect parse(alone, usual_noise).is_labeled()
    return
  }

  expect parse(alone, usual_noise) fails InexactHeading {}
  for both in ["spectrum,{heading}", "{heading},spectrum"] {
    expect parse(
      "{both},volts,order,height\na,a,1,0,50\na,a,1,1,5\n",
      usual_noise,
    ) fails InexactHeading {}
  }
}

test "a label that's blank or has a control character is refused with its line" {
  label = each("", " \t", `""`, "\u{a0}", "a\tb", "\"a\n\"", "\u{1b}[2J", "a\u{7f}", "a\u{85}")
  expect parse_labeled("1,0,50,a\n1,1,5,a\n0,0,0,{label}\n") fails csv.RecordError {
    column: "spectrum",
    line: 4,
    ..,
  }
}

expect parse_labeled("1,0,50,a\n-1,1,5,a\n") fails csv.RecordError { column: "volts", line: 3, .. }

test "a labeled file is refused if no spectrum remains" {
  rows = each("", "1,0,-20,a\n1,1,-35,a\n", "0,0,100,a\n-0,1,5,a\n", "1,1,50,a\n1.0,-1,60,a\n")
  expect parse_labeled(rows) fails Unusable.no_spectrum_left
}
