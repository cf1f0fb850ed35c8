# Cycle Junction Number Guide
In the Netherlands, many places where cycle paths meet have a number on a signpost, and signs there point the way to the neighboring numbers. These are the numbered junctions, or *knooppunten*. A cyclist plans a ride by writing down a string of them, such as `12 34 56`, and then follows the signs. But the same numbers are used again in other areas, and it's easy to miss one out or get one wrong.

This program is a TCP server that turns such a string into a real route, in a network of junctions and paths that you supply. It repairs skipped, mistyped and repeated numbers, and asks you when they fit several places. As you ride, it gives you the next few numbers, takes you round closed paths, and leads you back if you get lost.

## Try it
Build the server with Stet, and start it on the small sample network. It runs until you press Ctrl-C.

    stet build
    tmp/main --listen 127.0.0.1:7000 --network sample-network.txt

In another terminal, connect with any line client, such as `nc 127.0.0.1 7000`. Type the lines that are marked with `>` here, without the `>`. This rider's first string fits two places, so they try a longer one, in which they forget a number. Then they take a wrong turn, and see the sign 33.

    HELLO Type your junction numbers, or help.
    > 12 34 56
    pick 1: 12 34 56, from 12 Utrecht (Kromme Rijn)
    pick 2: 12 34 56, from 12 Doorn (Heuvelrug)
    CHOOSE These fit equally well. Which do you mean?
    > 12 34 78 90
    route 12 34 56 78 90
    from 12 Utrecht (Kromme Rijn)
    to 90 Werkhoven (Kromme Rijn)
    repair you skipped 56 Bunnik (Kromme Rijn)
    distance 11950 m = 2900 + 3150 + 2600 + 3300
    CONFIRM Ride this route? Type yes or no.
    > yes
    at 12 Utrecht (Kromme Rijn)
    NEXT 34 56 78 (11950 m to the finish)
    > 33
    at 33 Lunetten (Kromme Rijn)
    back 33 55 34, to rejoin your route at 34 Amelisweerd (Kromme Rijn)
    NEXT 55 34 56 (12550 m to the finish)
    > 56
    at 56 Bunnik (Kromme Rijn)
    NEXT 78 90 (5900 m to the finish)
    > 90
    at 90 Werkhoven (Kromme Rijn)
    ARRIVED

## The dialogue
| Type | To |
|-|-|
| `12 34 56` | Find a route from 2 to 200 numbers. Commas, dashes and `>` separate them too |
| `12 34 56 in Heuvelrug` | Find one that starts in that area |
| `pick 2` | Choose an option. In one, `[34]` is a repair, and `...` means that another question follows |
| `yes` | Confirm the route on offer, and start riding |
| `no` | Drop the question |
| `at 34`, or `34` | Report the sign in front of you |
| `closed` | Report that the path to your next junction is closed, and go round it |
| `closed 34 56` | Do that for the path between two numbers that follow each other, in either order, in what's left of your ride |
| `next` | Repeat the next three numbers |
| `undo` | Take back the last sign or `closed`, and then the one before it, up to ten |
| `where 12` | List the junctions that have a number |
| `help`, `quit` | List the commands, or leave |

A request is one line of UTF-8, of up to 2,048 bytes. A reply ends with the one line that begins in capitals: `HELLO`, `CHOOSE`, `CONFIRM`, `NEXT`, `ARRIVED`, `OK`, `BYE`, or `ERR` with a code and a sentence. A refused string leaves the earlier offer open, so a `yes` after it confirms that one. There's no sign-in, and a ride lasts as long as its connection. NOTES.md has the finer rules.

## What ends a ride
Being out of reach between requests counts as silence, which a ride is allowed for six hours. That rests on Linux's TCP user timeout, and hasn't been tried on other systems. A reply that you missed may take two minutes to arrive once your signal is back.

Apart from `quit` or confirming another route, these can still end a ride:
- Six hours of silence, or two minutes of it partway through a line. Before your first `yes`, and once you've arrived, the six hours are 15 minutes.
- Taking none of a very long reply for a minute, as when you lose your signal partway through it.
- Your phone or its network dropping the connection, or giving you a new address, as a switch from Wi-Fi does.
- The server stopping, or failing on your request: by a panic, by running out of memory or by taking over ten seconds.

## Repeated numbers
A junction that you type twice or more in a row counts once, and so does a mistyped number. So `12 34 34 56 78` is fitted as `12 34 56 78`, and the offer has the line `repair you repeated 34` for each extra copy. Every copy counts toward the limit of 200, and two numbers have to be left. To ride out and back, type the junction where you turn, as in `56 78 56`.

**Two neighboring junctions that share a number aren't a repeat.** If your string fits at least as well by riding from one to the other, both copies are kept, even if that's a ride out and back, or in another area. The sample has no such neighbors.

## Closed paths
A report needs no `yes`, and doesn't move you. Here the rider has just confirmed `12 34 56 78 90`.

    > closed 56 34
    closed 34 Amelisweerd (Kromme Rijn) to 56 Bunnik (Kromme Rijn)
    detour 12 35 56
    bypass 34 Amelisweerd (Kromme Rijn)
    at 12 Utrecht (Kromme Rijn)
    NEXT 35 56 78 (12750 m to the finish)

**The reply starts from your last reported sign,** and so does the path that a bare `closed` means. If you've ridden on since, report the sign where you are first. If two paths ahead have your numbers, you're asked which.

Each time that your ride would cross the path, it gets a detour, as an offer does. That's the shortest open way between the path's ends, trimmed where it doubles back on the links just before and after it. A `bypass` line names each junction that this leaves out. Nothing else is shortened, so **a detour needn't be the shortest way to your finish.** Detours are never trimmed on a round trip, which is a route that ends at the very junction where it began. If there's no way round, the report is refused and nothing changes.

A closed path isn't mentioned if an open one joins the same junctions, and a report closes both, in both directions.

Up to ten reports may stand. They last as long as your connection, and all your offers, detours and ways back avoid them. They never affect another rider. `undo` reopens a path if its report is among your last ten signs and reports since `yes`. To be rid of an older one, connect again.

## The network file
    # A comment has a line to itself.
    area Kromme Rijn
    junction bunnik 56 Bunnik
    junction wijk 45 Wijk bij Duurstede
    path bunnik wijk 15000
    path bunnik wijk 14200 closed

A junction has a unique id, a number from 0 to 999 and a name, and is in the area above it. A path joins two earlier junctions, both ways, and is from 1 to 1,000,000 whole metres long. A bad line stops the server from starting, and so does a file with no junction.

A last line that doesn't end in a line feed is a bad line, even if it's a comment, since the file may have been cut short. **A cut exactly between two lines isn't noticed.**

Two `path` lines with the same ends, in either order, and the same length are the same path, and have to agree on whether it's closed. So to close a path, add `closed` to its own line. No two junctions may be printed with the same number, name and area. In both cases the later line is the bad one, and the message names the earlier.

Every Unicode space separator, such as a no-break space, counts as an ordinary space, in the file and in what a rider types. Invisible characters, such as zero-width spaces, joiners and soft hyphens, don't count when names or areas are compared. A name can't have a control character, a line separator or a mark that changes the direction of text. **Look-alike letters aren't caught,** such as a Cyrillic о for a Latin o.

## Speed
These times were measured on a grid of 100 by 100 junctions, numbered at random from 1 to 99, with one rider on the same four-core machine as the server. Each string was the numbers of a random walk, and 200 of each length were timed until the whole reply had come.

A string of 10 numbers took about 2 ms. One of 200 numbers, which is the longest allowed, took about 100 ms. Four in five of those took between 75 and 130 ms, and the slowest took about 210 ms.

## Limits
- **An expected number is always believed.** A sign that's the last one reported, or one of the next three, gets no question, on a round trip too. So a rider at another junction with that number is misplaced. On the sample's `12 35 57 79 12`, one who reports nothing until Doorn is told that they're still in Utrecht.
- **A lost rider picks only among the near junctions** with that number, and theirs may not be one. They're taken to have left the route where they were last seen or where it's nearest, so between the arms of a horseshoe they may be sent back to the one that they've ridden.
- **A way back or a detour may pass your finish** and go on.
- **The network is read once,** at the start. A new closure for all riders takes a restart, which ends every ride.
- **Detours have no limit on their length,** and other riders wait while a sign or a report is answered. That's usually a millisecond or two, but up to about a quarter of a second for a ride that detours have made two million links long, even if a sign then has 20,000 options.

If you're misplaced, the `at` line names a junction that you aren't at. Type `undo` if that sign moved you, or `no` if you're asked and no option is right. Then report the next sign that you come to. Or start afresh from where you are: type the numbers from there on, with `in` and the area if need be, and then `yes`.

## What's proved
`stet prove --thorough` proves the rules in this section, for every network and every request. The proofs begin once the file and a rider's line have been read, and don't cover the wording of a reply, apart from its total distance. Nor do they promise an answer, since a panic or a request that takes too long ends that rider's connection and ride. The two sections after this one give the other gaps.

A *fit* is a way through the network that matches your numbers, with any repairs and before any detours.

- **Open paths.** On every route, detour and way back, each junction is joined to the next by an open path, and the link has that path's length.
- **Distance.** The total in an offer or in `NEXT` is exactly the sum of that route's links.
- **Ties.** If the search finds several fits, you're asked, and each is an option. A fit is offered only if you picked it or the search found no other. Picking an option without `...` offers it, unless it's found to be blocked.
- **Changes.** If a fit covers your whole string, undoing its repairs gives back your numbers, with every copy. An offer is a fit plus its detours, and keeps all of the fit's repairs.
- **Repeats.** Nothing is filled in between two copies of a number. They're only taken for two junctions if both show that number, so at such neighbors three copies can still ride out and back. A line that's read as a string never moves you.
- **Detours.** In an offer or after a report, each crossing of a closed path gets its own detour, and nothing else changes. The route starts and ends where it did. Every junction that it loses is listed as bypassed, and a round trip loses none.
- **Reports.** While your report stands, no route, detour or way back takes that path. A report closes only a path ahead: the one that you picked, or the only one that your words fit. At most ten stand, and only `undo` takes one away. A report is refused with the first that applies of `answer_first`, `not_riding`, `not_ahead` and `too_many_closures`. A refused or blocked one changes nothing.
- **Confirming.** Only `yes` starts a ride, or changes its confirmed route or where it ends. It's accepted exactly when a route is on offer, and your ride is then that route. Signs, reports and `undo` are refused while a question is open.
- **Signs.** After a sign is accepted, your ride goes on from a junction that shows that number. If you were asked, it's the one that you picked. If you kept to the route, you're put where you are or that's among your options, unless the number is the last one reported or one of the next three.
- **Ways back.** A way back rejoins your route where you're taken to have left it, or at most three junctions past where you'd have been by now. You then follow the route to its end, with any detours. The stretch that a way back leaves out never visits a junction twice.
- **Round trips.** The stretches that a round trip's ways back leave out add up to at most half of the confirmed distance. That total starts afresh once you're taken to have reached the route, at or past where you were to rejoin. A report doesn't change it.
- **Undo.** Each `undo` restores your ride and reports exactly as they were before the latest sign or report that changed them. It goes back up to ten times, never past a `yes`, and is refused when nothing is left.
- **Files.** A text is only loaded if it ends in a line feed and has a junction. No path is loaded as both open and closed.
- **Names.** No two junctions have the same number, name and area, character for character, either as they're printed or once the program has taken out the characters that it finds invisible.
- **Lost signal.** Before any request is read, the system has been asked to wait for an unreachable phone for longer than you may then be silent.

## What's checked at run time
The searches for shortest ways aren't proved, so the rules on open paths, reports, detours and ways back rest on checks. On every call, each way is checked to begin and end where it should, and each route to follow open paths that its rider hasn't reported. The proof is that no answer can skip those checks.

## What's only tested
`stet test --thorough --scripts` tests the following, none of which is proved.

- **Reading and printing.** The file and each line are taken to mean what they should, and each reply has the right words. Your conversation is kept from one line to the next, and `NEXT` is about your current ride.
- **Fits.** A fit covers your whole string with the fewest repairs, and the search finds every tie. An option with `...` leads on to the fits that it stands for.
- **Repeats.** A string with repeats gets the shorter one's answer, and `34 34` is read as a string and gets `bad_count`.
- **Detours.** A detour is found whenever there is one, starts as the shortest way, and is trimmed as far as it should be. A way back then rejoins at the right junction.
- **Reports.** The paths to pick from come in riding order, and your reports never affect another rider.
- **Signs.** The last number reported and the next three are taken for the right junctions, and a repeated sign changes nothing. If you strayed, the rules in NOTES.md decide where you are and where you left the route.
- **Ways back.** A way back is found whenever there is one. You're asked before an unexpected sign skips more than half of a round trip.
- **Files and names.** A good file is accepted, and a refusal names the right lines. Every space counts as an ordinary one, invisible characters are left out of comparisons, and an accent that's written in two ways is caught.
- **Connections.** The line limit, each timeout and shutdown work as they should, and many riders can talk at once.
- **Speed.** On 10,000 junctions, an oddly filled line costs no more than twice what a string of 200 numbers does, and riding doesn't wait for other people's fits. Signs, picks and reports stay prompt on rides of two million links.

Besides examples, the tests draw files and lines at random, and cut the sample off at every byte. They also compare the code with three slow models, in small generated networks:
- One tries every walk that a string could mean. The longest strings have examples instead.
- One tries every way, to check where a sign places a rider, and which way back they get. No two ways in its networks are equally long, since no rule chooses between those.
- One holds whole conversations, with detours, reports and `undo`, to check the replies word for word.

That the system really waits for a phone with no signal is only tested too, by slow/out_of_reach.py. It takes minutes, so the command above doesn't run it.
