# Notes

## Rules that must always hold
1. Every route, detour and way back takes me only along paths that the file has, and that neither the file nor a standing report of mine says are closed.
2. The distance that I'm told is exactly the sum of the links that I'll ride.
3. If my numbers fit two places equally well, I'm asked, and I can pick any of them.
4. My numbers are changed as little as possible, and I'm told of every change, and of every junction that a detour leaves out.
5. No route becomes my ride until I've said yes to it.
6. However lost I get, and whatever is closed, my ride still ends where I said that it would. Nor does a detour change where I am, or where I start.
7. On a round trip, however many wrong turns I take before I rejoin, my ways back together leave out at most half of the trip.
8. `undo` puts me back exactly as I was before the sign or report that it takes back.
9. Nothing that I report changes another rider's answers.
10. Being out of reach between requests ends my ride no sooner than silence would.
11. Two junctions whose names and areas differ only in their kinds of space, or in invisible characters, never load with the same number.

## Other rules
### Fitting a string
- A string gets one repair for every three numbers, rounded down, or one more if all its repairs are skips. Copies of a number in a row count as one number here, and dropping a copy isn't one of those repairs.
- The fewest repairs win, then the fewest mistyped numbers, and then the fewest dropped copies. Fits that are level on all three are equally good, whatever their lengths and closures.
- Any number may be a slip for any other, and a repair may turn back the way that it came, since rides there and back do.
- Only a copy of the number just before it is ever dropped. Of a longer run, it's the last copies that are dropped.
- A string of one number, however often it's typed, gets `bad_count` unless it can start at neighbors that share that number. That comes before `no_area`.

### Detours and reports
- A string is fitted as if every path were open. If a closed one then has no way round, the route is refused and the closure named.
- A detour's start is trimmed before its end. Detours are trimmed in riding order, and each keeps at least one link and takes none from another in the same reply. On a way back to a round trip, they aren't trimmed.
- A `bypass` line names each junction that lay between a trimmed detour's ends, even one that the ride passes at another time.
- A detour is part of the route or way back that it's in, so a later report's detour may trim it. If it bypasses the point where the way back was to rejoin, the rider rejoins where the detour ends. Bypassing another pass of that junction doesn't count.
- If a report's numbers name several paths, they're listed in the order and direction that they'd first be ridden, even those with no way round.
- `blocked` is the last reason to refuse a report. It's the only one that can come after the question of which path, and it leaves that question open.

### Signs and ways back
- If a sign's number is more than one of the last reported and the next three, the very next junction wins, then the last reported, then the nearer.
- Any other sign is looked for twice: from where the rider was last seen, and from the whole route ahead. Each search finds the nearest junction with that number, and any up to twice as far, over closed paths too. If that gives several positions, the rider is asked.
- Where two points of the route are exactly as near to a lost rider, the file's order settles which they're taken to have left at.
- A junction on the route counts once for each time that the route passes it, and as a wrong turn too only if a way back couldn't rejoin there. One off the route that both searches find counts once, unless the second has the rider leave the route beyond where the first could rejoin it. Then each point where they may have left is listed.
- A way back goes to the nearest point where it may rejoin, unless a way that's at most twice as long leaves less to ride, and doesn't touch the route ahead before it rejoins.
- What a round trip's ways back leave out is measured along the route with its detours. Reports change neither the limit of half nor whether a ride is a round trip.

### The conversation
- For `undo`, a sign or report that needed a `pick` counts once. One that changes nothing doesn't count: a repeat that leaves the rider where they were, a refused one, or one whose question was dropped.
- A new string replaces an open question, and any refused line leaves it open.
- A connection that begins as a browser's does, with HTTP, TLS or STUN, is closed, so that a web page can't send commands. No other bad line closes one.

### The network file
- Junctions read alike if all that's printed for them is the same, however the file writes it. So leading zeros, runs of spaces, and whether an accented letter is one character or two don't tell them apart, but capitals do. In an area that a rider types, capitals don't count.
- The invisible characters are those that Unicode calls default ignorable. They're still printed, and still count outside names and areas, as in an id, a number or a command.
- A file is refused at its first bad line. A last line with no line feed is said to be cut short whatever else is wrong with it, even if it stops partway through a character.
