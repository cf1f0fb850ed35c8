# Notes

## Rules that must always hold
1. I'm never sent between two junctions that no open path joins, on my route or on a way back to it.
2. The distance that I'm told is exactly the sum of the links that I'll ride.
3. If my numbers fit two places equally well, I'm asked, and I can pick any of them.
4. My numbers are changed as little as possible, and I'm told of every change.
5. No route becomes my ride until I've said yes to it.
6. However lost I get, my ride still ends where I said that it would.
7. On a round trip, however many wrong turns I take before I rejoin, my ways back together leave out at most half of the trip.
8. `undo` puts me back exactly as I was before the sign or report that it takes back.
9. I'm never sent along a path that the file says is closed.
10. While my report stands, I'm never sent along that path, on any route, detour or way back.
11. A report or a trim never changes where I am or where my ride ends, and I'm told of every junction that it leaves out.
12. Nothing that I report changes another rider's answers.
13. Being out of reach between requests ends my ride no sooner than silence would.
14. Two junctions whose names and areas differ only in their kinds of space, or in invisible characters, never load with the same number.

## Other rules
- A string gets one repair for every three numbers, rounded down, or one more if all its repairs are skips. Copies of a number in a row count as one number here, and dropping a copy isn't one of those repairs.
- The fewest repairs win, then the fewest mistyped numbers, and then the fewest dropped copies. Any number may be a slip for any other, and only a copy of the number just before it is ever dropped.
- Such a copy is dropped unless the two stand for neighboring junctions that both show that number. Nothing is filled in between them. Of a longer run, it's the last copies that are dropped.
- A string of one number, however often it's typed, gets `bad_count` unless it can start at such neighbors. That comes before `no_area`.
- Fits are equally good if they have as many skipped numbers, as many mistyped ones and as many dropped copies. Length and closures never break a tie.
- A repair may turn back the way that it came, since rides there and back do.
- A string is fitted as if every path were open. Each one that the file or the rider's reports close then gets a detour, and if there's none, the route is refused and the closure named.
- A detour starts as the shortest open way between the closed path's ends. While its first link retraces the link before it, both go, and then likewise its last link and the one after it. Detours are trimmed in riding order, and each keeps at least one link and takes none from another in the same reply.
- A round trip's detours are never trimmed: in its offer, on its route or on a way back to it.
- A `bypass` line names each junction that lay between a trimmed detour's ends, even one that the ride passes at another time.
- A report closes every path that directly joins its two junctions, both ways, and each crossing that's still ahead gets a detour. If its numbers name several paths, they're listed in the order and direction that they'd first be ridden, even those with no way round.
- A detour is part of the route or way back that it's in, so a later report's detour may trim it. If it bypasses the point where the way back was to rejoin, the rider rejoins where the detour ends. Bypassing another pass of that junction doesn't count.
- A report stands until it's undone or the connection ends, through any new string or `yes`. At most ten stand at once, counting those that can no longer be undone.
- A well-formed report is refused with the first that applies of `answer_first`, `not_riding`, `not_ahead`, `too_many_closures` and `blocked`. Only `blocked` can come after the question of which path, and it leaves that question open.
- A sign that's one of the next three numbers, or the one last reported, is believed at once, on a round trip too. If it's more than one of those, the very next junction wins, then the last reported, then the nearer.
- Any other sign is looked for twice: from where the rider was last seen, and from the whole route ahead. Each search finds the nearest junction with that number, and any up to twice as far, over closed paths too. If that gives several positions, the rider is asked.
- Where two points of the route are exactly as near to a lost rider, the file's order settles which they're taken to have left at.
- A junction on the route counts once for each time that the route passes it, and as a wrong turn too only if a way back couldn't rejoin there. One off the route that both searches find counts once, unless the second has the rider leave the route beyond where the first could rejoin it. Then each point where they may have left is listed.
- A way back rejoins where the rider left the route, or up to three junctions past where they'd have been by now, but never past a point where the route revisits a junction. It goes to the nearest of those, unless a way that's at most twice as long leaves less to ride, and doesn't touch the route ahead before it rejoins.
- A round trip is a confirmed route that ends at the very junction where it began. On one, what the ways back leave out adds up, measured along the route with its detours, and the total is at most half of the confirmed distance. That limit counts too in deciding whether the rider is asked where they are.
- The total starts afresh once a sign or pick has the rider on the route, or leaving it, at or past where they were to rejoin. `undo` restores it. Reports don't change the total, the limit or whether a ride is a round trip.
- Each `undo` takes back one more of the last ten signs and reports, and a `yes` leaves none to take back. Taking back a report reopens what it closed. A sign or report that needed a `pick` counts once. One that changes nothing doesn't count: a repeat that leaves the rider where they were, a refused one, or one whose question was dropped.
- Signs, reports and `undo` are refused while a question is open. A new string replaces the question, and a refused line leaves it open.
- Junctions read alike if all that's printed for them is the same, however the file writes it. So leading zeros, runs of spaces, and whether an accented letter is one character or two don't tell them apart, but capitals do.
- The invisible characters are those that Unicode calls default ignorable. They're still printed, and still count outside names and areas, as in an id, a number or a command.
- A file is refused at its first bad line. A last line with no line feed is said to be cut short whatever else is wrong with it, even if it stops partway through a character.
- A connection that begins as a browser's does, with HTTP, TLS or STUN, is closed, so that a web page can't send commands.
- A rider's bad line never closes the connection. Silence does, after 6 hours on a ride and 15 minutes otherwise, or 2 minutes partway through a line.
