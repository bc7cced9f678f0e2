# Reviews

## 2027-01-09, at 8674bd2

**One bug found.** This looked where the review below didn't. All of it was tried on the built program.

- About 40 devices of different shapes near the quotas on text, sets and stock. The slowest request
  took 14 s.
- 320 random histories on four earlier builds, each killed and opened with this one. Revisions and
  leaflets read as before, no version stood for two plans, and no usable stock left a list.
- A disk that stops taking writes, two managers removing each other at once, a retry by someone
  who has left the team, a logout before a kill, and seating 20 accounts with odd names.
- The device key in odd bodies and in a query, repeated JSON keys, invisible text, and packings of
  up to 36 countries that were built from a known answer.

### Bug: a device that's within every quota can't be planned or released

**Input.** A paper of 5,000 lines, and 100 countries that each have one of nine two-letter languages.
Statement N is named `NNN-do-not-use-if-the-package-is-damaged`, and every country requires it. In
each language it has one line of 33 bytes, such as "Warning 007 in aa" padded with full stops. Write
400 of them. Then repeat: add the next, get the plan, release it, and count 1,000 of its one leaflet.
Every request succeeds until the 490th statement has been added. There are then 89 leaflets in stock,
which take 47.4 MB of the 48 that NOTES.md allows, and the statements take 0.6 MB of their 8.

**Right answer.** `GET /plan` gives one new leaflet of 4,410 lines, and its approval gets 201.
README.md says that a plan is found whenever no problem is listed, and the service accepted each count.

**What it did.** `GET /plan` and `GET /plan/print-order` get 507 `over_memory`, which says "ask for
less at a time". Approving the current version gets 500 `unsure`, which says "it may have been done",
though nothing was released. The machine had gigabytes free, and a restart changes nothing. Forbid
the first statement in one country, and that can't be released either, so the country stays `on_hold`
with all of its demand unmet. Setting one leaflet's count to 0 brought the plan back, but no reply
suggests that, and it takes real stock off the books.

It takes a nearly full stock of short texts. Seven other devices failed too, with 44 to 48 MB of
stock. One had just two countries, with the longest names and languages. The input above reaches
the quota safely with 36 countries, and so did each device with 24 languages. The stock list, the
print order and shares answered wherever they were tried.

### For the owner to decide

These add to the list below. Unless they say otherwise, they start from the same IE and US.

1. **An edit from an old copy lifts a ban, and nothing says so.** IE requires `kids`. Release, count
   5,000, forbid it in US and release. A writer then corrects its `lines`, in a copy from before the
   ban. That's saved, and the plan puts US back on a leaflet with `kids`, without mentioning a ban.
   After the release, the 5,000 are `usable` in US again. Should a plan list the bans that it lifts?
2. **A country that's dropped gets no warning about its stock.** Release, count 5,000, delete US
   and release. The revision has the stock `withdrawn_in` US, but its distributor gets just 404
   `not_released`, as if nothing had ever been released there.
3. **A text that's known to be wrong is printed afresh.** DE and FR share a leaflet whose French
   says "Max 50 ml.". Correct that to "Max 5 ml.", and don't release. For a DE demand of 1,000, the
   order prints 1,000 of the old leaflet. If FR has no demand, nothing in the order hints at the edit.
4. **One person can write a statement and approve it.** A manager seats a second account of their
   own as manager, and uses it to make the first a writer and then an approver. The revision names
   only the approver. Also, `аda` with a Cyrillic first letter can sign up beside `ada`, and be seated.
5. **An accent that's encoded another way gets past a ban.** US forbids "Sin látex." with U+00E1,
   and IE requires it under another name with `a` and U+0301. They're released on one leaflet. Unlike
   the trailing space below, no editor shows the difference.
6. **The search gives up after a tenth of a second, with leaflets to spare.** Take 36 countries, each
   with its own language and 26 to 48 lines, that exactly fill 12 papers of 100. Five of six such
   plans had 14 leaflets, and one had 13. Each rightly had `is_fewest` false.

## 2027-01-08, at 5ed910e

**No bug found.** All of this was tried on the built program.

- 400 random histories of 60 steps, with odd text, ties, dropped countries and kills, against a new
  model that tries every grouping and sharing. Their 4,117 releases and 4,003 sheets agreed with it,
  and so did each stock list, status, order, preview and share.
- Each role, a stranger and no token on a device's reads and on each kind of write. Wrong device
  keys, and odd JSON, paths, cursors and account names. README.md's example, and the older data.
- Twelve approvals at once, a retry after a kill, a reused idempotency key, a second server on the
  same data, data behind a link, and data files cut short or missing.
- slow/largest.py and four other large devices. The slowest request took 12 s. Eight shares at once
  on the largest device took 41 s, and didn't hold up a write.

### For the owner to decide

These follow README.md and NOTES.md, but could hurt a user. The worst is first. Each starts with IE
and US, both in `en` and both requiring `intro`, on a paper of 40 lines.

1. **Stock that was withdrawn for a ban can become usable again, with no warning.** IE requires
   `kids` ("Safe for children."). Release, and count 5,000. Rename it, forbid it in US and release:
   the stock is `discard`. Reword it to "Safe for children over 3.", still forbidden, and release.
   The stock is now `use_up` in US, whose share takes it first. Forbidding, rewording and then
   renaming does the same. Should a ban keep its earlier wordings?
2. **A withdrawn claim is printed afresh.** Both require "MRI safe.". Release, and count one copy.
   Require it nowhere, and release. The old leaflet stays in the set, and for a US demand of 100,000
   the order prints 99,999 more of it. Should the plan say when a leaflet has text that nobody needs?
3. **A wrong text stays usable in a country that can read it.** IE alone requires "Max 50 ml.".
   Release, count 5,000, and correct it to "Max 5 ml.". US is told to ship all 5,000, before and
   after the release. Deleting a false claim leaves its stock usable too. The owner has accepted
   this rule, but a ban on the old words only happens if a writer thinks of it.
4. **A leaflet that fills its paper has no mark,** though TICKET.md gives every sheet one. With two
   lines of text and papers of 2 and 80 lines, the plan picks the small one. After a corrected
   warning, neither the old sheet nor the new has an id. Should a plan keep a line free where it can?
5. **One trailing space gets past a ban.** US forbids "Safe for children.", and IE requires
   "Safe for children. " under another name. US gets that text, as `usable`. They print alike.
6. **Numbering a statement, as README.md advises, discards its stock.** Release, count 5,000, and
   rename `intro` to `01-intro`. US is at once `on_hold` with all of its demand unmet, and the next
   release says `discard`, though no word has changed or moved.
7. **Copies that aren't counted get no recall.** Release, count nothing, change `intro` and release.
   Neither the revision's `stock` nor the distributor's names the old leaflet as wrong.
8. **A share can give away another country's exact demand.** With 5,000 in stock, and demands of US
   5,000 and IE 1,234, the US distributor sees `to_print` 1,234.
9. **`lines` is taken on trust.** A text with 100 line breaks and `lines` 1 is released on 40 lines.
10. **A data file that's cut short after a kill loses releases.** The store starts, logs only that
    it dropped a few bytes, and stock that the lost release banned is `usable` again. After a clean
    stop, it refuses to start. This is the library's way, and README.md doesn't say how to back up.

A ban on the text of a leaflet's own mark has no effect, as NOTES.md says. That seems harmless.
