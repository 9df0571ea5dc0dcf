import codec
import ./mass { Mass }
import ./message { Stamp }
import ./range { Range }

fn naming(take neighbors: List<Text>) -> Farewell {
  message = Message {
    from: "yew",
    stamp: Stamp { run: 2, sequence: 300 },
    to: "ash",
    to_run: 1,
    total: Mass.zero(),
    is_write_off: true,
    range: Range { lowest: 10, highest: 100 },
  }

  Farewell { message, turn: Integer.from_int(7), neighbors }
}

test "a farewell introduces the names on either side, with the last next to the first" {
  farewell = naming(["ash", "elm", "fir", "oak"])
  expect farewell.beside("ash") == ("oak", "elm")
  expect farewell.beside("elm") == ("ash", "fir")
  expect farewell.beside("oak") == ("fir", "ash")
  expect farewell.beside("box") is none and naming([]).beside("ash") is none
  expect naming(["ash"]).beside("ash") == ("ash", "ash")
}

test "leavers go in order of turn, and then of name" {
  farewell = naming([])
  expect farewell.comes_after(Integer.from_int(6), each("ash", "zed"))
  expect not farewell.comes_after(Integer.from_int(8), each("ash", "zed"))
  expect farewell.comes_after(farewell.turn, "ash")
  expect not farewell.comes_after(farewell.turn, "zed")
}

test "a farewell reads back, and it and a message are never taken for each other" (
  message: Message,
  turn: Integer,
  neighbors: List<Text>,
) {
  farewell = Farewell { message: Message { ..message, is_write_off: true }, turn, neighbors }
  expect Farewell.decode(farewell.encode()) == farewell
  expect Message.decode(farewell.encode()) is none
  expect Farewell.decode(message.encode()) is none
}

test "a farewell that's cut short or has bytes after it is refused" {
  packet = naming(["ash", "elm"]).encode()
  for size in 0..packet.size { expect Farewell.decode(packet[..size]) is none }
  expect Farewell.decode(packet + [0]) is none
}

const sample_hex =
  "83162c31439fd787610ac60db815ef492d96b2c50ef6436173688207642bd302192c01437965770182949119"
    + "ce4130413001820b23a6850a18644137624361736843656c6d"

// A whole fleet has to be upgraded together if the bytes change. A round trip can't show that.
test "a farewell's bytes stay as they are in today's format" {
  packet = codec.from_hex(sample_hex) else panic("it's hex")
  expect Farewell.decode(packet) == naming(["ash", "elm"])
  expect naming(["ash", "elm"]).encode() == packet
}

test "a farewell from a build that had no turns or ranges is refused" {
  hex = "82162c9fd786610ac60db815ef492d96b2c5436173688207642bd302192c01437965770182949119"
    + "ce4130413001624361736843656c6d"
  packet = codec.from_hex(hex) else panic("it's hex")
  expect Farewell.decode(packet) is none and Message.decode(packet) is none
}

test "a farewell that wouldn't cancel the account is refused" {
  packet = codec.from_hex(sample_hex.replace("413001", "413000")) else panic("it's hex")
  expect Farewell.decode(packet) is none
}
