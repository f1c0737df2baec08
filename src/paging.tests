// Lays a generated contract out on pages, which mustn't change what's found in it.
import ./audit { Audit }
import ./drafting { Steps, write }
import ./helpers { contract_of }
import ./listing
import ./report

table PageBreak | text: Str {
  bare          | "\u{c}"
  tight         | "\n\u{c}"
  spaced        | "\n\n\u{c}\n"
  number        | "\n3\u{c}"
  dashes        | "\r\n\r\n   - 14 -  \r\n\r\n\u{c}"
  page          | "\n\nPage 2\n\u{c}\n\n"
  blank_page    | "\n\nPage 3 of 12\n\n\u{c}\n\nPage 4 of 12\n\u{c}"
}

// Returns all that `report` and `list` print, but for the line numbers.
fn findings_in(texts: [Text]) -> Text {
  found = Audit(contract_of(texts.map(text => text[..])), "")
  pieces = (report.findings(found).text + listing.definitions_with_uses(found)).split(':').list()
  pieces.map(piece => "{piece.trim_start_chars(ascii_set("0123456789"))}").join(":")
}

// A line that begins with a quotation is a remark, and the stop before that stays.
fn without_last_stops(text: Str) -> Text {
  text.split_text(".\n\"").map(piece => piece.replace(".\n", "\n\n")).join(".\n\"")
}

// The breaks are used in turn, one for each gap between two words.
fn on_pages(whole: Str, breaks: [PageBreak?]) -> Text {
  var paged = "", count = 0, rest = whole
  while rest.find_in(ascii_set(" \n")) is some(gap) {
    next = rest.skip(gap, ascii_set(" \n"))

    // A heading stays on one page, and a number that's alone on a page would be its page number.
    is_number_at_top = rest[..gap].to_int() is not none and not paged.ends_with(" ")
    is_kept = rest.starts_with("Schedule ") or is_number_at_top

    // After a full stop, a blank line would put a remark in a paragraph of its own.
    drawn = breaks[count % breaks.size]
    is_before_remark = rest[..gap].ends_with(".") and rest.get(next) is some('"' | 'T' | 'A')
    is_kept_close = is_before_remark and drawn is some(:spaced | :dashes | :page | :blank_page)
    page_break = if is_kept or is_kept_close { none } else { drawn }
    paged += rest[..gap] + (page_break?.text else rest[gap..next])
    rest = rest[next..]
    count += 1
  }

  paged + rest
}

// A clause may have no full stop.
test "it makes no difference where the pages end" (
  steps: Steps,
  breaks: [PageBreak?; 5],
  has_stops: Bool,
) {
  whole = write(steps).texts().map(text => if has_stops { text } else { without_last_stops(text) })
  expect findings_in(whole.map(text => on_pages(text, breaks))) == findings_in(whole)
}
