import ./mass { Mass }

test "a message reads back as it was written" (message: Message) {
  expect Message.decode(message.encode()) == message
}

fn sample() -> Message {
  run = 1_800_000_000_000
  stamp = Stamp { run, sequence: 1_000_000 }
  Message { from: "ann", stamp, to: "bob", to_run: run, total: Mass.contributed(-730) }
}

test "a message that's cut short or has bytes after it is refused" {
  packet = sample().encode()
  for size in 0..packet.size { expect Message.decode(packet[..size]) is none }
  expect Message.decode(packet + [0]) is none
}

test "an ordinary message fits easily in a datagram" { expect sample().encode().size < 150 }
