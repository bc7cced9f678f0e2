# Reviews

## 2027-01-08, at 5ed910e

**No bug found.** All of this was tried on the built program.

- 400 random histories of 60 steps, with odd text, ties, dropped countries and kills, against a new
  model that tries every grouping and sharing. Their 4,117 releases and 4,003 sheets agreed with it,
  and so did each stock list, status, order, preview and share.
- Each role, a stranger and no token on a device's reads and on each kind of write. Wrong device
  keys, and odd JSON, paths, cursors and account names. README.md's example, and the older data.
- Twelve approvals at once, a retry after a kill, a reused idempotency key, a second server on the
  same data, data behind a link, and data files cut short or missing.
- slow/largest.py and four other large devices. The slowest request took 12 s. Eight shares at once
  on the largest device took 41 s, and didn't hold up a write.

### For the owner to decide

These follow README.md and NOTES.md, but could hurt a user. The worst is first. Each starts with IE
and US, both in `en` and both requiring `intro`, on a paper of 40 lines.

1. **Stock that was withdrawn for a ban can become usable again, with no warning.** IE requires
   `kids` ("Safe for children."). Release, and count 5,000. Rename it, forbid it in US and release:
   the stock is `discard`. Reword it to "Safe for children over 3.", still forbidden, and release.
   The stock is now `use_up` in US, whose share takes it first. Forbidding, rewording and then
   renaming does the same. Should a ban keep its earlier wordings?
2. **A withdrawn claim is printed afresh.** Both require "MRI safe.". Release, and count one copy.
   Require it nowhere, and release. The old leaflet stays in the set, and for a US demand of 100,000
   the order prints 99,999 more of it. Should the plan say when a leaflet has text that nobody needs?
3. **A wrong text stays usable in a country that can read it.** IE alone requires "Max 50 ml.".
   Release, count 5,000, and correct it to "Max 5 ml.". US is told to ship all 5,000, before and
   after the release. Deleting a false claim leaves its stock usable too. The owner has accepted
   this rule, but a ban on the old words only happens if a writer thinks of it.
4. **A leaflet that fills its paper has no mark,** though TICKET.md gives every sheet one. With two
   lines of text and papers of 2 and 80 lines, the plan picks the small one. After a corrected
   warning, neither the old sheet nor the new has an id. Should a plan keep a line free where it can?
5. **One trailing space gets past a ban.** US forbids "Safe for children.", and IE requires
   "Safe for children. " under another name. US gets that text, as `usable`. They print alike.
6. **Numbering a statement, as README.md advises, discards its stock.** Release, count 5,000, and
   rename `intro` to `01-intro`. US is at once `on_hold` with all of its demand unmet, and the next
   release says `discard`, though no word has changed or moved.
7. **Copies that aren't counted get no recall.** Release, count nothing, change `intro` and release.
   Neither the revision's `stock` nor the distributor's names the old leaflet as wrong.
8. **A share can give away another country's exact demand.** With 5,000 in stock, and demands of US
   5,000 and IE 1,234, the US distributor sees `to_print` 1,234.
9. **`lines` is taken on trust.** A text with 100 line breaks and `lines` 1 is released on 40 lines.
10. **A data file that's cut short after a kill loses releases.** The store starts, logs only that
    it dropped a few bytes, and stock that the lost release banned is `usable` again. After a clean
    stop, it refuses to start. This is the library's way, and README.md doesn't say how to back up.

A ban on the text of a leaflet's own mark has no effect, as NOTES.md says. That seems harmless.
