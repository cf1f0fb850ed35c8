# Notes

## Open questions
- **Do paths open and close while the server runs?** The spec speaks of a "supplied network", so it's a file that is read once, at the start. A new closure takes a restart, which ends every ride.
- **Should a ride outlive its connection?** The spec has no accounts and saves nothing, so it doesn't. A rider who is cut off types the string again, and reports the sign in front of them.
- **What is "equally well"?** Here it's as many skipped numbers and as many mistyped ones. Length and closures never break a tie, since they don't say which place the rider meant.

## Rules that must always hold
1. I'm never sent between two junctions that no open path joins, on my route or on a way back to it.
2. The distance that I'm told is exactly the sum of the links that I'll ride.
3. If my numbers fit two places equally well, I'm asked, and I can pick any of them.
4. My numbers are changed as little as possible, and I'm told of every change.
5. No route becomes my ride until I've said yes to it.
6. However lost I get, my ride still ends where I said that it would.
