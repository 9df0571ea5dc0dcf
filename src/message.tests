import ./mass { Mass }

test "a message reads back as it was written" (message: Message) {
  expect Message.decode(message.encode()) == message
}

fn sample() -> Message {
  Message { from: "ann", to: "bob", sequence: 1_000_000, total: Mass.contributed(-730) }
}

test "a message that's cut short or has bytes after it is refused" {
  packet = sample().encode()
  for size in 0..packet.size { expect Message.decode(packet[..size]) is none }
  expect Message.decode(packet + [0]) is none
}

test "an ordinary message fits easily in a datagram" { expect sample().encode().size < 150 }
