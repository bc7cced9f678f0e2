# Notes

## Rules that must always hold

1. My country's leaflet has every statement that we require, in each of our languages, in the
   approved wording.
2. My country is never given, or told that it may ship, a leaflet with a statement that we forbid,
   or with its exact or kept wording, under any name or in any language.
3. No leaflet has more lines than its paper holds, and nor does its sheet, mark included.
4. I'm never told that stock is usable in a country whose current requirements it doesn't meet.
5. A release gives every country exactly one leaflet, and never a new one if a leaflet in stock is
   right for it and can be printed again.
6. Only an approver releases a set, it's the set that they reviewed, and it never changes afterward.
7. Nobody outside a device's team sees it, and a distributor sees only their own countries' leaflets,
   even by id.
8. The released requirements are the ones that the latest revision was planned from, and each of
   its entries leads to a saved leaflet that meets them. A revision from when bans went by name alone
   may have one that doesn't. Its country gets it as `unusable` until the next release.
9. A version never stands for two different plans.
10. Stock that a distributor has been shown stays on their list until its count is 0, for as long as
    their country is in the set.
11. Once the service has a key, nobody without it can make a device.
12. That key is never saved, logged or sent back.
13. No copy is promised twice, and no demand is lost. No more of a leaflet is taken than is in stock,
    and my country's stock, printing and unmet copies add up to exactly its demand.
14. An order never has my country take or print a leaflet that isn't usable there.
15. We never print a copy that another sharing of the stock would have saved, unless that would
    leave more unmet.
16. My share never names another country, or a leaflet that I couldn't already see.
17. A sheet has each of its leaflet's translations exactly once, in the very words that were released.
18. A leaflet's sheet is the same whenever I ask, whatever has been edited or released since.
19. While we go on forbidding a statement, rewording it never frees stock that its released ban ruled
    out.
20. No release lifts a ban that its plan didn't list.
21. A device within its quotas can always release a plan that isn't blocked, unless that very
    release would take it past 10,000 revisions or 1 GB.

## Other rules

- A country is two capital letters. Languages (up to 35 bytes), and the names of statements and
  papers (up to 64), are lower-case letters, digits and hyphens. Another spelling gets 400 in a body,
  and 404 in a path.
- A country's current requirements are both the released ones and the writers' latest. Stock is
  usable only where it meets both. Where it meets just the released ones it's *on hold*: don't ship
  it, but don't destroy it over an edit that no approver has seen.
- Old wording doesn't spoil stock for a country that neither requires nor forbids it. If the French
  text changes, a German and French leaflet can be used up in Germany. The same goes for a deleted
  statement, and for one that's in the country's own language but isn't required there. So deleting
  a false claim leaves the stock that makes it usable. To keep a statement out, forbid it.
- A distributor's own stock is what meets their country's released requirements, what any revision
  issued to that country, and what was in stock and right for it just before or just after any
  release. It stays listed once it's unusable, as a warning. There's no warning once its count is 0,
  so a count has to include the copies that distributors hold. A country that's dropped from the set
  just gets 404 `not_released`. So stock that isn't listed mustn't be shipped.
- A country that requires nothing is unfinished work, and blocks the release.
- The latest requirements ban just what their release would. Kept wordings go by name and end only
  at a release, so lifting a ban or deleting its statement, and putting it back before then, loses
  none. A wording that no release forbade isn't kept. What a country requires goes by name and
  wording together.
- A country may be saved needing a text that it forbids. That blocks the plan, with one
  `forbidden_wording` for each `country`, required `statement` and `language`.
- The first start on data from when bans went by name alone raises the version of each plan that
  the wording may change. Stock that it rules out stays on its distributors' lists, as `unusable`.
- The first start on data from before bans kept their wordings raises the version of each plan that
  lifts a ban or has changed. A leaflet with a withdrawn claim stays in its set until the next release.
- A leaflet's length is the sum of its translations' lines, with nothing added for headings or for
  the mark. Its sheet ends with the mark if a line is free on the paper as it was released. Plans keep
  no line free for it.
- A ban doesn't cover the mark, which is no statement.
- A new leaflet has each statement only in the languages of its countries that require it, and goes
  on the smallest paper that holds it. Ties go to the first name.
- The leaflet in stock that serves the most countries is chosen first, and then the one with the
  most copies. A released leaflet with no copies counted gets no preference.
- Stock can't be printed again if its paper, wording or lengths have changed, or if it has a
  statement that was deleted or that no country requires. It leaves the set at the next release, and
  can still be used up wherever it meets the requirements.
- The search for fewer new leaflets stops after a fixed number of steps, and `is_fewest` is then false.
- A leaflet's id comes from its paper and content, so the same leaflet has the same id in any revision.
- One country's problem blocks the whole release. The first 200 problems are listed.
- A statement can name only the device's own countries, and none as both requiring and forbidding it.
- A country can't be deleted while a statement names it, nor a statement while a country forbids it.
- Only a leaflet that was released here can be in stock. A revision changes no count, so discarded
  stock is listed until a manager sets it to 0.
- A demand is 0 to a billion copies, for any well-spelled code. Only a manager's request changes it,
  so it outlasts a release and its country's deletion. It's no part of a plan or of its version.
- A print order reserves nothing and changes no count. The same data always gets the same one, and
  the preview is exactly the order that would follow a release of today's plan.
- A print order doesn't wait for an unreleased edit to a paper or to a text's `lines`, or one that
  stops requiring a statement, since the leaflet was approved as it stands. So it may print on a paper
  that has since been shrunk or deleted, or print a claim whose withdrawal isn't released yet.
- A country that the latest revision doesn't have takes no stock, and all of its demand is unmet.
  One whose own leaflet is `on_hold` or `unusable` prints nothing, but still takes usable stock.
- A share's numbers may move with other countries' demand, requirements and stock, since they all
  decide how much of a shared leaflet the others take.
- Revisions are numbered for the whole device, so a distributor can tell that one was released even
  if their own leaflet didn't change. A shared leaflet shows them its other countries' text too.
- Anyone can sign up, under a name with no @, and accounts aren't deleted. A manager can seat any
  account. A member has one role for each device, and a device always has a manager.
- With `DEVICE_KEY` set, a signed-in caller's key is checked first. So a bad name with no key gets
  403, and so does a body that isn't JSON. A retry under an idempotency key needs today's key.
- A member can create 1,000 devices. A device can have 1,000 members, 100 papers, 250 countries of up
  to 30 languages, 500 statements, 10,000 revisions, and up to a billion copies each of 500 leaflets.
  A length or a capacity is 1 to 100,000 lines.
- A device's statements can take 8 MB, a set 16 MB and the leaflets in stock 48 MB, where a
  translation counts as its text plus 100 bytes. One statement's request can take 1 MB.
- Each kept wording that a statement no longer has counts once toward the 8 MB, as a translation
  does, until a release lifts its last ban or the statement is deleted. That can refuse an edit, such
  as writing a deleted statement again, but never a release, or an edit that adds nothing.
- A device's releases can take 1 GB in all, and then it can't release again. Each leaflet counts
  once. A revision counts 200 bytes for each leaflet that it lists, and 40 for each country or
  replaced id in those lists. Releases from before this quota don't count. Nothing that's released
  is removed, so a device that reaches this, or 10,000 revisions, needs the quota raised.
