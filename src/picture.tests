import ./light { white }

const black = light.rgb(0.0, 0.0, 0.0)

fn blank(columns: Size, rows: Size) -> Picture {
  Picture.new(columns, rows, (_, _) => Pixel { color: black, shade: '.' })
}

fn drawn(picture: Picture, look: Look) -> Frame {
  var frame = Frame.new((picture.columns, picture.rows))
  picture.draw(edit frame, look)
  frame
}

test "a cell shows two pixels" {
  picture = Picture.new(1, 1, (_, down) => Pixel {
    color: if down < 0.5 { white } else { black },
    shade: '.',
  })

  run = drawn(picture, :colored).runs()[0][0]
  expect run.text == "▀"
    and run.style == Style { color: :rgb(255, 255, 255), background: :rgb(0, 0, 0) }
}

test "a line has no gaps, and what's outside the picture is left out" {
  var picture = blank(4, 2)
  picture.line((-1.0, 0.0), (2.0, 0.0), white)
  picture.line((1.0, 0.5), (1.0, 9.0), white)
  expect drawn(picture, :shaded).text() == "⠉⠉⠉⠉\n...⢸"
}

test "a name keeps clear of lines, other names and the edge" {
  var picture = blank(13, 3)
  picture.line((0.5, 0.5), (1.0, 0.5), white)
  expect picture.mark((0.5, 0.5), "o", white) and not picture.mark((0.5, 0.5), "x", white)
  for name in ["Oslo", "Rome", "Far too long to fit", "東京"] {
    picture.name((0.5, 0.5), name, white)
  }

  expect drawn(picture, :shaded).text() == "....東京.....\n.Oslo.o⠤⠤⠤⠤⠤⠤\n....Rome....."
}

test "a picture may have no room at all" {
  var picture = blank(each(0, 3), each(0, 3))
  picture.line((0.0, 0.0), (1.0, 1.0), white)
  picture.name((1.0, 1.0), "Oslo", white)
  expect not drawn(picture, :colored).text().contains("Oslo")
}
