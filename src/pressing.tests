// Darts that can't reach the seam when they're pressed, for want of room.
import ./desks { Desk, every_size, piece_keys, point_keys }
import ./draft { Draft }
import ./rulers { written }
import ./tables { exported_cut }

// The tips take the letters after the corners'.
fn front(corners: Str, tips: Str, keys: Str) -> Desk {
  var desk = Desk(Draft.blank())
  _ = desk.press(piece_keys("Front", corners) + point_keys(tips) + keys)
  desk
}

// It's without the first point, which ends it too.
fn cut_of(desk: Desk) -> Text {
  written((exported_cut(desk.state.pattern.value) else panic("Front is exported"))[1..])
}

fn expect_listed(desk: Desk, names: [Str]) {
  expect desk.state.pattern.problems() == every_size.flat_map(size => {
    names.map(name => "{name} in Front won't reach the seam in size {size} when it's pressed.")
  })
}

test "a dart whose peak is cut off by the fold in a V-neck is listed" {
  desk = front("3,0 20,0 20,40 0,40 0,15", "9,14", "DEafold\rEAFd4\r")
  expect cut_of(desk) == "1.77,-1.5 21.5,-1.5 21.5,41.5 0,41.5 0,7.35"
  expect_listed(desk, ["dart 1"])
}

test "so is one on an edge that lies along a fold" {
  desk = front("0,0 15,0 15,40 0,40 0,10", "8,5", "DEafold\rEAa0\rEAFd3\r")
  expect cut_of(desk) == "0,-1.5 16.5,-1.5 16.5,41.5 0,41.5 0,3.5"
  expect_listed(desk, ["dart 1"])
}

test "so is one whose peak is cut off by the other side of a slit" {
  desk = front("0.5,0 20,0 20,40 -20,40 -20,0 -0.5,0 0,15", "9,10", "GAHd4\r")
  expect cut_of(desk) == "21.5,-1.5 21.5,41.5 -21.5,41.5 -21.5,-1.5"
  expect_listed(desk, ["dart 1"])
}

test "so are two that need the same cloth in a slit, though either alone has enough" {
  corners = "1.5,0 20,0 20,40 -20,40 -20,0 -1.5,0 0,15"
  expect_listed(front(corners, "9,8", "GAHd4.5\r"), [])
  expect_listed(front(corners, "9,8 -9,8", "GAHd4.5\rFGId4.5\r"), ["dart 2", "dart 1"])
}

test "a dart that has room in a V-neck isn't listed" {
  expect_listed(front("8,0 20,0 20,40 0,40 0,15", "14,10", "DEafold\rEAFd2\r"), [])
}

fn crowded(tips: Str, keys: Str, allowance: Str = "0.5") -> Desk {
  front("0,0 30,0 30,40 0,40", tips, "ABa{allowance}\r{keys}")
}

test "two darts that are pressed past each other are listed" {
  desk = crowded("12,10 16.5,10", "ABEd4\rABFd4\r")

  // The table is measured from the peaks, so the hem is 42.875 down, and that's rounded up.
  expect cut_of(desk)
    == "9.9,-0.5 12,-1.38 14.1,-0.5 14.4,-0.5 16.5,-1.38 18.6,-0.5 "
      + "31.5,-0.5 31.5,41.51 -1.5,41.51 -1.5,-0.5"
  expect_listed(desk, ["dart 1", "dart 2"])
}

test "so is one that's pressed past its own mirror image" {
  expect_listed(crowded("2.25,10", "DAafold\rABEd4\r"), ["dart 1"])
}

test "darts that are farther apart aren't listed" {
  expect_listed(crowded("12,10 19,10", "ABEd4\rABFd4\r"), [])
}

test "nor are those that reach the stitching with part of their allowance" {
  expect_listed(crowded("12,10 16.5,10", "ABEd4\rABFd4\r", allowance: "1"), [])
}
