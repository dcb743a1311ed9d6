import ./chamber { Shape }

fn grown(extra: Int) -> Shell {
  var grown = shell.hatchling()
  for _ in 0..extra {
    radius = grown.newest().radius * 107 / 100
    grown.seal(Shape { radius, wall: 500 }, [])
  }

  grown
}

const hatchling_picture: [u8] = embed "golden/hatchling.txt"

test "a hatchling's picture" { expect "{draw(grown(0))}\n".bytes == hatchling_picture }

test "a fuller chamber shows more liquid" {
  expect draw(grown(1)).count("~") > draw(grown(0)).count("~") + 30
}

type Extra = Int where 0 <= it <= 14

test "the ten newest chambers are numbered, and the picture fits a terminal" (extra: Extra) {
  picture = draw(grown(extra))
  numbers =
    picture.split_in(ascii_set_where(c => c is not '0'..='9')).filter_map(word => word.to_int())
  expect numbers.sorted() == List.filled_by(7 + extra, index => index + 1).last_items(10)
  expect picture.lines().all(line => line.size < 80)
}
