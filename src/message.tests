import codec
import ./mass { Mass }

test "a message reads back as it was written" (message: Message) {
  expect Message.decode(message.encode()) == message
}

fn sample() -> Message {
  run = 1_800_000_000_000
  stamp = Stamp { run, sequence: 1_000_000 }
  Message {
    from: "ann",
    stamp,
    to: "bob",
    to_run: run,
    total: Mass.contributed(-730),
    is_write_off: true,
    range: Range { lowest: -730, highest: 1200 },
  }
}

test "a message that's cut short or has bytes after it is refused" {
  packet = sample().encode()
  for size in 0..packet.size { expect Message.decode(packet[..size]) is none }
  expect Message.decode(packet + [0]) is none
}

test "an ordinary message fits easily in a datagram" { expect sample().encode().size < 150 }

// A whole fleet has to be upgraded together if the bytes change. A round trip can't show that.
test "a message's bytes stay as they are in today's format" {
  hex = "87610ac60db815ef492d96b2c50ef643626f628207642bd31d00505c18a3011a40420f4361"
    + "6e6e1d00505c18a30182949119ce58182d3133343636313233313733383037393732363739"
    + "36383054313834343637343430373337303935353136313601820b23a68539d90219b004"
  packet = codec.from_hex(hex) else panic("it's hex")
  expect Message.decode(packet) == sample()
  expect sample().encode() == packet
}

test "a packet from a build that couldn't tell of a write-off is refused" {
  hex = "85610ac60db815ef492d9643626f628207642bd31d00505c18a3011a40420f43"
    + "616e6e1d00505c18a30182949119ce58182d3133343636313233313733383037"
    + "393732363739363830543138343436373434303733373039353531363136"
  packet = codec.from_hex(hex) else panic("it's hex")
  expect Message.decode(packet) is none
}

test "a packet from a build that had no ranges is refused" {
  hex = "86610ac60db815ef492d96b2c543626f628207642bd31d00505c18a3011a40420f43"
    + "616e6e1d00505c18a30182949119ce58182d31333436363132333137333830373937"
    + "3236373936383054313834343637343430373337303935353136313601"
  packet = codec.from_hex(hex) else panic("it's hex")
  expect Message.decode(packet) is none
}

test "a total of thousands of digits reads back" {
  var message = sample()
  message.total.value = message.total.value.shl(20_000)
  expect Message.decode(message.encode()) == message
}
