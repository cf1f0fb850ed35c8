# Reviews

## 2027-01-08, at 133658e
Two bugs, both on unusual networks. Neither can happen on the sample. The first two questions below are likelier to affect riders.

**Tried,** all through the built server:
- About 10,000 strings, most with repeats, against a brute-force fitter written for this review, following every pick. Half of the networks allowed neighbors that share a number. In the others, each string was also compared with the shorter one. All agreed with NOTES.md.
- About 3,300 rides with random signs, reports and `undo`, each then ridden to its end, checking open paths, reports, distances and the finish. None went wrong.
- Odd lines (blank, CRLF, capitals, not UTF-8, too long, several in one packet), and odd files (empty, doubled, cut short, not UTF-8, with unusual spaces).
- The longest strings on grids of 10,000 junctions, with up to 10,000 ties. The slowest took 0.13 s. Also very long detours, with other riders connected.

### Bugs
**1. A sign on a very long ride stalls everyone for ten seconds, and then loses the ride.**
- Input: the ring of 10,000 junctions that this prints. Send `998 999 ` 100 times on one line, and then `yes`, `closed` and `50`.

      print("area A")
      for i in range(10000): print(f"junction j{i} {998 + i if i < 2 else 1 + i % 99} J{i}")
      for i in range(10000): print(f"path j{i} j{(i + 1) % 10000} 1000")

- Right answer: `CHOOSE Where are you?` with its options, promptly. README.md's limits give "about half a second for a ride that detours have made two million links long", which is this ride. NOTES.md says that a rider's line, even a bad one, doesn't close the connection.
- What it did: after 10 s the connection was reset with no reply, so the ride and its report were lost. The log says `task stopped: it used its 10000 ms of processor time`. Eight other riders each waited 9.9 s for `where 998`.
- The sign `999`, which only one junction shows, takes 0.45 s. With `50`, a string of 40 numbers takes 1.4 s, and so does the full string on a ring of 2,000. No honest rider would ride this, but anyone who can connect can send it, if the network has a path with so long a way round.

**2. A no-break space gives options that read alike, or an area that can't be named.** Such spaces come with names that are pasted from a web page. Here `~` stands for U+00A0.
- Input: a file of `area A`, `junction a 1 X`, `junction b 2 De Molen`, `junction c 2 De~Molen`, `path a b 5` and `path a c 6`. Send `1 2`.
- Right answer: the server refuses to start. README.md says that no two junctions may be printed with the same number, name and area, and NOTES.md adds "however the file writes it".
- What it did: it started, and gave `pick 1: 1 2, via 2 De Molen (A)` and `pick 2: 1 2, via 2 De Molen (A)`. A zero-width space (U+200B) after a name does the same.
- Likewise, with `area Kromme~Rijn` above neighbors 1 and 2, offers print `(Kromme Rijn)`, but `1 2 in Kromme Rijn` gives `ERR no_area`. It should give the route.

### For the owner to decide
The first two follow from the open question in NOTES.md, on neighbors that share a number. README.md describes that exception, but it reaches further than the question suggests.

1. **May such neighbors turn a repeat into a ride out and back?** The ticket says that a repeat never is. Take 1 Brug, 2 Molen and 3 Sluis in a row, 1000 m apart, and 2 Kerk on a dead end 4000 m from Molen. `1 2 3` and `1 2 2 3` are both 2000 m. But `1 2 2 2 3` is 10000 m, out to Kerk and back, with no `repair` line. `1 2 2 2 2 3` gets that ride too, with one `repair you repeated 2`.
2. **May such neighbors in another area take my string, with no question?** Add to the sample an unconnected area Texel, with 12, 34, 34, 56 and 78 in a row. `12 34 56 78` is still offered from Utrecht, but the ticket's own `12 34 34 56 78` is offered from Texel, and Utrecht isn't mentioned. Adding `in Kromme Rijn` gets it back. And `34 34` on a ride in Utrecht no longer gives `bad_count`: it asks about Texel, and signs are refused until I type `no`. On a grid of 10,000 junctions numbered at random from 1 to 99, doubling one number changed the answer for about 12% of strings of two numbers, and 1 to 2% of strings of three to five.
3. **Should a refused string leave the earlier offer open?** It does, as NOTES.md says. On the sample, `12 34 56 78`, then `45 46` (blocked), then `yes` starts the ride from Utrecht.
4. **Should a damaged file be noticed?** Cut the sample off in the middle of `5400 closed`, after `54`. The server starts, and `90 21` is offered along that closed path, as 54 m. An empty file starts too, as does one whose lines end in a bare carriage return, and every string then gets `no_fit`.

The owner has already settled README.md's limits on expected numbers, lost riders and restarts, so they aren't raised again.

## 2027-01-08, second review, at 86d7377
No new bug, and four more questions for the owner, of which the first matters most. The code hasn't changed, so the bugs and questions above still stand.

**Tried,** all through the built server:
- About 5,000 rides with 155,000 signs, reports and undos, against a model written for this review. It compared the replies word for word, so it checked which positions, ways back and trims are chosen, which the first review didn't. The 300 map-like networks had several areas, closures and parallel paths, and reports were carried from ride to ride. All agreed. The model follows NOTES.md, but I wrote it after reading the code.
- About 5,700 routes on the sample, each with up to three wrong turns from its start, looking for answers that keep the rules and still hurt. Questions 1 and 2 come from these and from a like search of its round trips.
- Browser openings (HTTP with URLs of up to 1 MB, TLS and STUN), half-closed connections, 2,000 riders connected at once, and stopping during a ride. While one rider sent up to 16,000 lines without waiting, another never waited more than 10 ms.
- Area names with accents, capitals, digits or the word `in`. A network file reached by a link or a pipe, in UTF-16 (refused), with a byte order mark, and overwritten while in use.
- A line and a star of 10,000 junctions, and grids of up to 490,000. The longest string took 0.6 s on 100,000 junctions, and 3.3 s on 490,000.

### For the owner to decide
1. **May several wrong turns in a row throw away my round trip?** On the sample, confirm `35 57 79 78 77 55 33 12 35`, which is 30100 m. Set off the wrong way, and report `56` and `34`. That gives `back 34 55`, which leaves out 21700 m. Turn round and report `56`. That gives `back 56 35` and `NEXT 35 (3050 m to the finish)`, so I'm sent home with none of the trip ridden, and was never asked anything.
   - Each way back keeps to the limit of half as the ticket on round trips measures it, from where the one before was to rejoin. That's why I don't call it a bug, but it's the harm that the ticket set out to end.
   - Reporting less does better: just `34`, and then `pick 1`, gives `back 34 56 78`. Should the half count from where I was last on the route?
2. **Should I be sent on from my own finish, when it's no round trip?** On the sample, confirm `12 34 56 45 21 64`, and report `79`, `78` and `90`. That gives `back 90 64 21`, through my finish at 't Goy. There, `64` gives `NEXT 21 64 (12200 m to the finish)`, out to Cothen and straight back, and not `ARRIVED`. Detours do it too: `12 35 57 56`, `yes`, `closed`, `34`, `56` puts me at my finish with 11650 m to go. NOTES.md's rules allow both, and README.md warns only that a detour needn't be the shortest way.
3. **Should a few minutes without a signal end my ride?** NOTES.md allows 6 hours of silence, but that's only while the phone can be reached. After `12 34 56 78` and `yes`, I had the client drop every packet for a while, and then send `next`. After 150 s the ride was still there. After 240 s the connection was reset, and the ride was lost. One that was only silent for 240 s kept its ride. This is Stet's default for TCP keepalive, and neither README.md nor NOTES.md mentions it.
4. **Should I be told of a closed path when a longer open one joins the same junctions?** Add `path wijk rijswijk 12000` to the sample, as a bridge beside the closed 900 m ferry. `21 45 46` is offered as `15700 m = 3700 + 12000`, with no `closed` line, so only the length hints that the ferry is out. If I ride to the ferry, and type `45` and then `closed`, I'm told that there's no way round, since a report closes the bridge too. Both answers follow the tickets.
