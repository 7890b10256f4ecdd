fn copied(line: Str) -> Text {
  var text = ""
  _ = write_row(Row.parse(line) else panic("it isn't blank"), piece => text.add(piece.utf8_lossy()))
  text
}

test copied {
  "1,15*48=1,0,0"          => "1,15 x 48 = 1"
  "square 1,25 = 2,?,25"   => "square 1,25 = 2,[0],25"
  "25 x 7 = 3,?"           => "25 x 7 = 3,?  # wrong"
  "reciprocal 7 = 8,3?,17" => "reciprocal 7 = 8,3?,17  # wrong"
  "? x 6 = 2,?4"           => "[24] x 6 = 2,[2]4  # or [29] x 6 = 2,[5]4"
}

fn tail_text(line: Str, is_understood: Bool) -> Text { tail(line, is_understood).utf8_lossy() }

test tail_text {
  " \t", true                => "\n"
  "2 x 3 = 6", true          => "\n"
  "  # Obverse  ", true      => "# Obverse\n"
  "end#  a # b \t", true     => "  #  a # b\n"
  "end # ", true             => "  #\n"
  "  2  + 2 ", false         => "2  + 2  # not understood\n"
  "2 + 2 #as printed", false => "2 + 2  # not understood  #as printed\n"
}

test "bytes that aren't UTF-8 are kept" {
  expect tail([0xe9, '#', 0xfc], false) == concat([[0xe9], "  # not understood  #", [0xfc], "\n"])
}
