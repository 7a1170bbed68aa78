import ./samples { span }

fn spans_in(text: Str) -> List<Span> { text.words().map(word => span(word)) }

fn gaps(wanted: Str, covered: Str) -> Text {
  runs_of(uncovered(spans_in(wanted), spans_in(covered))).map(gap => "{gap}").join(" ")
}

test gaps {
  "", "1900"                           => ""
  "1921 1900/1920 1905", ""            => "1900/1921"
  "1900-01-03 1900-01-01", ""          => "1900-01-01 1900-01-03"
  "1900/1930", "1850 1950"             => "1900/1930"
  "1900/1930", "1921/1950 1850/1920"   => ""
  "1900/1930", "1920 1905/1915 1910"   => "1900/1904 1916/1919 1921/1930"
  "1900 1902", "1900-01-02/1902-12-30" => "1900-01-01 1902-12-31"
  "0000/9999", "0000 9999"             => "0001/9998"
}
