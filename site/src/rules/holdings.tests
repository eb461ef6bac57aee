// Each letter is an id.
fn holding(saved: Str, recent: Str) -> Holdings {
  Holdings {
    texts: Map.of(saved.bytes, id => ("{Char(id)}", "a sheet")),
    recent: recent.bytes.map(id => "{Char(id)}"),
  }
}

fn shelf_of(saved: Str, recent: Str, in_hand: Str) -> Text {
  holding(saved, recent).shelf(in_hand).join("")
}

test shelf_of {
  "", "", "A"         => ""
  "A", "A", "A"       => ""
  "ABC", "CBA", "C"   => "BA"
  "ABC", "BCA", "B"   => "CA"
  "AC", "CBA", "C"    => "A"
  "ABCD", "CBA", "C"  => "DBA"
  "ABC", "CABAC", "C" => "AB"
  "AB", "", "C"       => "AB"
}

test "the portrait that was in hand goes to the front of the shelf" {
  holdings = holding("ABC", "CBA")
  expect holdings.led_by("A").join("") == "ACB" and holdings.led_by("D").join("") == "DCBA"
  expect holdings.led_by("C").join("") == "CBA"
}
