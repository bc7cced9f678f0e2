# Notes

## Rules that must always hold

1. My country's leaflet has every statement that we require, in each of our languages, in the
   approved wording.
2. My country is never given, or told that it may ship, a leaflet with a statement that we forbid,
   or with its exact or kept wording, under any name or in any language.
3. While we go on forbidding a statement, rewording it never frees stock that its released ban ruled
   out. No release lifts a ban that its plan didn't list.
4. No leaflet has more lines than its paper holds, and nor does its sheet, mark included.
5. I'm never told that stock is usable in a country whose current requirements it doesn't meet.
6. A release gives every country exactly one leaflet, and never a new one if a leaflet in stock is
   right for it and can be printed again.
7. Only an approver releases a set, it's the set that they reviewed, and it never changes afterward.
   A version never stands for two different plans.
8. The released requirements are the ones that the latest revision was planned from, and each of its
   entries leads to a saved leaflet that meets them. README.md gives the one exception, under "Older
   data".
9. Nobody outside a device's team sees it, and a distributor sees only their own countries' leaflets,
   even by id. Their share never names another country, or a leaflet that they couldn't already see.
10. Stock that a distributor has been shown stays on their list until its count is 0, for as long as
    their country is in the set.
11. A print order promises no copy twice and loses no demand, so my country's stock, printing and
    unmet copies add up to exactly its demand. It never has us take or print a leaflet that isn't
    usable here. It never prints a copy that another sharing of the stock would have saved, unless
    that would leave more unmet.
12. A sheet has each of its leaflet's translations exactly once, in the very words that were
    released. It's the same whenever I ask, whatever has been edited or released since.
13. Once the service has a key, nobody without it can make a device. That key is never saved, logged
    or sent back.
14. A device within its quotas can always release a plan that isn't blocked, unless that very
    release would take it past 10,000 revisions or 1 GB.

## Other rules

### Accounts and teams

- Anyone can sign up, under a name with no @, and accounts aren't deleted. A manager can seat any
  account.
- With `DEVICE_KEY` set, a signed-in caller's key is checked first. So a bad name with no key gets
  403, and so does a body that isn't JSON. A retry under an idempotency key needs today's key.

### Requirements

- A country is two capital letters. Languages (up to 35 bytes), and the names of statements and
  papers (up to 64), are lower-case letters, digits and hyphens. Another spelling gets 400 in a body,
  and 404 in a path.
- A statement can name only the device's own countries, and none as both requiring and forbidding it.
  A country can't be deleted while a statement names it, nor a statement while a country forbids it.
- What a country requires goes by name and wording together.
- The latest requirements ban just what their release would. Kept wordings go by name and end only
  at a release, so lifting a ban or deleting its statement, and putting it back before then, loses
  none. A wording that no release forbade isn't kept.

### Plans

- One country's problem blocks the whole release, and the first 200 problems are listed. A country
  that requires nothing is one. So is a country that needs a text that it forbids, which can be saved,
  and gets one `forbidden_wording` for each `country`, required `statement` and `language`.
- The leaflet in stock that serves the most countries is chosen first, and then the one with the
  most copies. A released leaflet with no copies counted gets no preference.
- Stock can't be printed again if its paper, wording or lengths have changed, or if it has a
  statement that was deleted or that no country requires. It leaves the set at the next release, and
  can still be used up wherever it meets the requirements.
- A new leaflet has each statement only in the languages of its countries that require it, and goes
  on the smallest paper that holds it. Ties go to the first name. Its length is the sum of its
  translations' lines, with no line kept free for a heading or the mark.
- The search for fewer new leaflets stops after a fixed number of steps, and `is_fewest` is then false.
- A leaflet's id comes from its paper and content, so the same leaflet has the same id in any revision.

### Stock

- A country's current requirements are both the released ones and the writers' latest. Stock that
  meets just the released ones is on hold: don't ship it, but don't destroy it over an edit that no
  approver has seen.
- Old wording doesn't spoil stock for a country that neither requires nor forbids it. If the French
  text changes, a German and French leaflet can be used up in Germany. The same goes for a deleted
  statement, and for one that's in the country's own language but isn't required there. So deleting
  a false claim leaves the stock that makes it usable. To keep a statement out, forbid it.
- A revision changes no count, so discarded stock is listed until a manager sets it to 0.
- A distributor's own stock is what meets their country's released requirements, what any revision
  issued to that country, and what was in stock and right for it just before or just after any
  release. It stays listed once it's unusable, as a warning. There's no warning once its count is 0,
  so a count has to include the copies that distributors hold. A country that's dropped from the set
  just gets 404 `not_released`. So stock that isn't listed mustn't be shipped.
- Revisions are numbered for the whole device, so a distributor can tell that one was released even
  if their own leaflet didn't change. A shared leaflet shows them its other countries' text too.

### Print orders

- A demand is 0 to a billion copies, for any well-spelled code. Only a manager's request changes it,
  so it outlasts a release and its country's deletion. It's no part of a plan or of its version.
- The same data always gets the same order. A country that the latest revision doesn't have takes no
  stock, and all of its demand is unmet. An order doesn't wait for an unreleased edit to a paper or
  to a text's `lines`, or one that stops requiring a statement, since the leaflet was approved as it
  stands. So it may print on a paper that has since been shrunk or deleted, or print a claim whose
  withdrawal isn't released yet.

### Quotas

- A member can create 1,000 devices. A device can have 1,000 members, 100 papers, 250 countries of up
  to 30 languages, 500 statements, 10,000 revisions, and up to a billion copies each of 500 leaflets.
  A length or a capacity is 1 to 100,000 lines.
- A device's statements can take 8 MB, a set 16 MB and the leaflets in stock 48 MB, where a
  translation counts as its text plus 100 bytes. One statement's request can take 1 MB.
- Each kept wording that a statement no longer has counts once toward the 8 MB, as a translation
  does, until a release lifts its last ban or the statement is deleted. That can refuse an edit, such
  as writing a deleted statement again, but never a release, or an edit that adds nothing.
- A device's releases can take 1 GB in all, and then it can't release again. Each leaflet counts
  once. A revision counts 200 bytes for each leaflet that it lists, and 40 for each country or
  replaced id in those lists. Nothing that's released is removed, so a device that reaches this, or
  10,000 revisions, needs the quota raised.
