# Notes

## Open questions
None.

## Rules that must always hold
1. I'm never sent between two junctions that no open path joins, on my route or on a way back to it.
2. The distance that I'm told is exactly the sum of the links that I'll ride.
3. If my numbers fit two places equally well, I'm asked, and I can pick any of them.
4. My numbers are changed as little as possible, and I'm told of every change.
5. No route becomes my ride until I've said yes to it.
6. However lost I get, my ride still ends where I said that it would.
7. On a round trip, no way back leaves out more than half of the trip.
8. `undo` puts me back exactly as I was before the sign that it takes back.
9. I'm never sent along a path that the file says is closed.

## Other rules
- A string gets one repair for every three numbers, rounded down, or one more if all its repairs are skips.
- The fewest repairs win, and then the fewest mistyped numbers. Any number may be a slip for any other, and none is ever dropped.
- Fits are equally good if they have as many skipped numbers and as many mistyped ones. Length and closures never break a tie.
- A repair may turn back the way that it came, since rides there and back do.
- A string is fitted as if every path were open. Each closed one is then replaced by the shortest open way between its ends, and if there's none, the route is refused and the closure named.
- A sign that's one of the next three numbers, or the one last reported, is believed at once, on a round trip too. If it's more than one of those, the very next junction wins, then the last reported, then the nearer.
- Any other sign is looked for twice: from where the rider was last seen, and from the whole route ahead. Each search finds the nearest junction with that number, and any up to twice as far, over closed paths too. If that gives several positions, the rider is asked.
- Where two points of the route are exactly as near to a lost rider, the file's order settles which they're taken to have left at.
- A junction on the route counts once for each time that the route passes it, and as a wrong turn too only if a way back couldn't rejoin there. One off the route that both searches find counts once, unless the second has the rider leave the route beyond where the first could rejoin it. Then each point where they may have left is listed.
- A way back rejoins where the rider left the route, or up to three junctions past where they'd have been by now, but never past a point where the route revisits a junction. It goes to the nearest of those, unless a way that's at most twice as long leaves less to ride, and doesn't touch the route ahead before it rejoins.
- A round trip is a confirmed route that ends at the very junction where it began. On one, a way back also leaves out at most half of the confirmed distance, measured along the route from where the rider left it, or from where their earlier way back was to rejoin it. That limit counts too in deciding whether they're asked where they are.
- Each `undo` takes back one more of the last ten signs, and a `yes` forgets them all. A sign that needed a `pick` counts once. One that changes nothing doesn't count: a repeat that leaves the rider where they were, a refused sign, or one whose question was dropped.
- Signs and `undo` are refused while a question is open. A new string replaces the question, and a refused line leaves it open.
- Junctions read alike if all that's printed for them is the same, however the file writes it. So leading zeros, runs of spaces, and whether an accented letter is one character or two don't tell them apart, but capitals do.
- A connection that begins as a browser's does, with HTTP, TLS or STUN, is closed, so that a web page can't send commands.
- A rider's bad line never closes the connection. Silence does, after 6 hours on a ride and 15 minutes otherwise, or 2 minutes partway through a line.
