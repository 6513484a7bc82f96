# Notes

## Open questions about the spec
- **Does "up to the next hundredth" move a time that is already a whole hundredth?** We say no: 10.2 + 0.24 is 10.44, and 10.2 + 0.241 is 10.45.
- **Does the certified list include rejections that two officials have signed?** Not unless the clerk asks for them, so that nobody takes a rejected mark for a record.
- **Can a hand time be eligible?** The spec converts it and doesn't bar it, so wind alone decides. The list shows how each mark was timed, for a federation that bars them.
- **Does one server hold several meets?** The spec speaks of "the meet database", so each meet has its own.

## What must always hold
1. A mark whose wind reading is missing is never eligible, and is never treated as calm.
2. A mark is wind-legal exactly when its reading, in tenths of a metre per second, is at most its event's limit.
3. A hand time is converted by adding the event's offset and then rounding up to the next hundredth, never down.
4. A decision counts as certified only once two different officials have signed it.
5. My signature never stands on a mark that I didn't see, and nobody signs for me.
6. The clerk's list has every certified, eligible mark, and no other.
7. Once I end my other sessions, the tablet that I left can do nothing as me.
