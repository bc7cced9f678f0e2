# Notes

## Open questions

- **Are a country's "current requirements" the released ones, or the writers' latest?** Stock is
  declared usable only where it meets both. Where it meets just the released ones it's *on hold*:
  don't ship it, but don't destroy it over an edit that no approver has seen.
- **Does old wording spoil stock for a country that doesn't require that wording?** Taken as no,
  since the country's requirements are still met. If the French text changes, a German and French
  leaflet can be used up in Germany. The same goes for a deleted statement, and for one that's in
  the country's own language but isn't required there. To keep a statement out, forbid it.
- **What does a country get if it requires nothing?** Any leaflet would meet its requirements, even
  one that nobody there can read. That's taken for unfinished work, and it blocks the release.

## Rules that must always hold

1. My country's leaflet has every statement that we require, in each of our languages, in the
   approved wording.
2. My country's leaflet has nothing that we forbid, in any language.
3. No leaflet has more lines than its paper holds.
4. I'm never told that stock is usable in a country whose current requirements it doesn't meet.
5. A release gives every country exactly one leaflet, and never a new one if one in stock will do.
6. Only an approver releases a set, it's the set that they reviewed, and it never changes afterward.
7. Nobody outside a device's team sees it, and a distributor sees only their own countries' leaflets.
