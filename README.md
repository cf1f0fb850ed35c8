# Cycle Junction Number Guide
A TCP server that turns a cyclist's scribbled junction numbers into a real route. It repairs skipped and mistyped numbers, asks when they fit several places, goes round closed paths, and leads a lost rider back.

    stet build
    tmp/main --listen 127.0.0.1:7000 --network sample-network.txt

Connect with any line client, such as `nc 127.0.0.1 7000`. Here `>` marks what the rider types.

    HELLO Type your junction numbers, or help.
    > 12 34 56
    pick 1: 12 34 56, from 12 Utrecht (Kromme Rijn)
    pick 2: 12 34 56, from 12 Doorn (Heuvelrug)
    CHOOSE These fit equally well. Which do you mean?
    > 12 34 78 90
    route 12 34 56 78 90
    from 12 Utrecht (Kromme Rijn)
    to 90 Werkhoven (Kromme Rijn)
    repair you skipped 56 Bunnik (Kromme Rijn)
    distance 11950 m = 2900 + 3150 + 2600 + 3300
    CONFIRM Ride this route? Type yes or no.
    > yes
    at 12 Utrecht (Kromme Rijn)
    NEXT 34 56 78 (11950 m to the finish)
    > 33
    at 33 Lunetten (Kromme Rijn)
    back 33 55 34, to rejoin your route at 34 Amelisweerd (Kromme Rijn)
    NEXT 55 34 56 (12550 m to the finish)
    > 56
    at 56 Bunnik (Kromme Rijn)
    NEXT 78 90 (5900 m to the finish)
    > 90
    at 90 Werkhoven (Kromme Rijn)
    ARRIVED

## The dialogue
| Type | To |
|-|-|
| `12 34 56` | Find a route from 2 to 200 numbers. Commas, dashes and `>` separate them too |
| `12 34 56 in Heuvelrug` | Find one that starts in that area |
| `pick 2` | Choose an option. In one, `[34]` is a repair, and `...` means that another question follows |
| `yes` | Confirm the route on offer, and start riding |
| `no` | Drop the question |
| `at 34`, or `34` | Report the sign in front of you |
| `next` | Repeat the next three numbers |
| `undo` | Take back the last sign |
| `where 12` | List the junctions that have a number |
| `help`, `quit` | List the commands, or leave |

A request is one line of UTF-8, of up to 2,048 bytes. A reply ends with the one line that begins in capitals: `HELLO`, `CHOOSE`, `CONFIRM`, `NEXT`, `ARRIVED`, `OK`, `BYE`, or `ERR` with a code and a sentence. There's no sign-in, and a ride lasts as long as its connection. NOTES.md has the finer rules.

## The network file
    # A comment has a line to itself.
    area Kromme Rijn
    junction bunnik 56 Bunnik
    junction wijk 45 Wijk bij Duurstede
    path bunnik wijk 15000
    path bunnik wijk 14200 closed

A junction has a unique id, a number from 0 to 999 and a name, and is in the area above it. A path joins two earlier junctions, both ways, and is from 1 to 1,000,000 whole metres long. A bad line stops the server from starting.

With 10,000 junctions, a usual string takes under a millisecond to fit, and the longest about 20 ms.

## What's proved
- In every route, ways back included, each junction is joined to the next by an open path of the loaded network, and that link has that path's length. The searches aren't proved: their answers are checked on every call, and the proof is that no route can skip the check.
- A route's distance is exactly the sum of its links.
- Only `yes` starts a ride or changes where it ends. It's accepted exactly when a route is on offer, and the ride is then that route.

## What's only tested
- That a string gets the fewest repairs, that each is reported, and that every equally good fit can be picked. These are compared with a model that tries every walk in small networks.
- That ties lead to a question, that a detour is the shortest, where a sign places a rider, and which way back they get.
- That replies print the route's own numbers and distance.
- Reading the file and the commands, timeouts, shutdown, and many riders at once.
