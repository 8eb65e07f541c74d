import ./app { App }
import ./campaign { levels }
import ./words { vocabulary }

fn new_save() -> List<u8> { encode(App(levels(), 1).saved()) }

test "any career reads back" (career: SavedCareer) { expect decode(encode(career)) == career }

test "a save shows no word of the vocabulary" {
  contents = new_save()
  for word in vocabulary { expect not contents.contains(word.spelling()) }
}

test "a save that's cut short, or added to, is damaged" {
  contents = new_save()
  for size in 0..contents.size { expect decode(contents[..size]) is none }
  expect decode(concat([contents, "\n"])) is none
}

test "a save with any byte changed is damaged" {
  var contents = new_save()
  for at in 0..contents.size {
    change = u8(1) << (at % 8)
    contents[at] ^= change
    expect decode(contents) is none
    contents[at] ^= change
  }
}

test "a file of zeros is damaged" { expect decode(List.filled(each(4, 5, 4096), u8(0))) is none }
