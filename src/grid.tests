table symbol(mark: Mark) -> Str {
  :blank         => " "
  :text          => "a"
  :dash          => "-"
  :underscore    => "_"
  :bar           => "|"
  :junction      => "+"
  :top_corner    => "v"
  :bottom_corner => "^"
}

fn marks(drawing: Str) -> Text {
  grid = Grid(drawing)
  rows = List.filled_by(grid.height(), row => {
    List.filled_by(grid.width(row), column => symbol(grid.mark(row, column))).join("")
  })

  rows.join("\n")
}

test "box-drawing characters are strokes" {
  expect marks("A ─┐\n   ├═\nB ━╯") == "a -v\n   +-\na -^"
}

test "a hyphen or a plus in a name isn't a stroke" {
  expect marks("A-B--+") == "aaa--+"
  expect marks("C++ _+") == "aaa _+"
  expect marks("Ann+\n   |") == "aaa+\n   |"
}

test "slashes, dots and quotes are strokes only at a corner" {
  expect marks("-. _\\\n-' _/") == "-v _|\n-^ _|"
  expect marks("A/B St.--\nC/D O'Neil") == "aaa aaa--\naaa aaaaaa"
}

test "columns are counted as they look" {
  expect marks("ab\t|") == "aa      |"
  expect marks("東京|") == "aaaa|"
  expect marks("\u{feff}e\u{301}\u{a0}|\r\n|") == "a |\n|"
  expect Grid("-東京-").text(0, 1, 4) == "東京"
}

test "every box-drawing character is a stroke, and a corner turns the way that it looks" {
  for code in 0x2500..=0x257f {
    c = Char.of(u32(code)) else panic("it's a character")
    expected = if "─━┄┅┈┉╌╍═╴╶╸╺╼╾".contains("{c}") {
      "-"
    } else if "│┃┆┇┊┋╎╏║╵╷╹╻╽╿\u{2571}\u{2572}".contains("{c}") {
      "|"
    } else if "┌┍┎┏┐┑┒┓┬┭┮┯┰┱┲┳╒╓╔╕╖╗╤╥╦╭╮".contains("{c}") {
      "v"
    } else if "└┕┖┗┘┙┚┛┴┵┶┷┸┹┺┻╘╙╚╛╜╝╧╨╩╯╰".contains("{c}") {
      "^"
    } else {
      "+"
    }

    expect marks("{c}") == expected
  }
}
