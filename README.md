# gossip
A Stet package that lets peers with changing readings agree on their average, with no central server.
