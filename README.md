# One Leaflet, Several Countries

Printing a separate leaflet for every country is expensive for the maker of a medical device. This
HTTP service groups countries into shared leaflets, and splits or reissues them as the statements
that each country requires or forbids change. It also says which printed stock can still be used.

Each device has a team, whose members each have one role.

- A **writer** supplies the papers, the countries and the translated statements. From those, the
  service plans a set of leaflets. A country keeps to a leaflet in stock if one will do, and the
  rest share as few new ones as the service can find.
- An **approver** releases that plan as a revision, which lists the stock to keep, use up or discard.
- A **manager** chooses the team, counts the stock and sets each country's demand. A print order then
  says which stock to use first and how many copies to print, and a leaflet's sheet is what the
  printer sets.
- A **distributor** fetches their own country's leaflet, and its share of the print order.

## Running it

Build the service and start it.

    stet build
    tmp/main

It listens on `HOST` (127.0.0.1) and `PORT` (8080), and saves its data in the folder `DATA` (data).

This example releases a leaflet for two countries, and then reissues it. Run it in another terminal,
with curl 7.82 or later. It expects new data, and no `DEVICE_KEY`.

```sh
url=http://127.0.0.1:8080
field() { grep -o "\"$1\":\"\?[^\",}]*" | head -1 | sed 's/.*[:"]//'; }
sign_up() { curl -s $url/join --json "{\"name\":\"$1\",\"password\":\"a long password\"}" | field token; }
call() { curl -s -w '\n' -H "Authorization: Bearer $1" -X "$2" "$url$3" ${4:+--json} ${4:+"$4"}; }
mia=$(sign_up mia) will=$(sign_up will) ada=$(sign_up ada) dirk=$(sign_up dirk)

# Mia creates a device, and so is its manager.
pump=/devices/$(call $mia POST /devices '{"name":"Infusion pump"}' | field id)
call $mia PUT $pump/team/will '{"role":"writer"}'
call $mia PUT $pump/team/ada '{"role":"approver"}'
call $mia PUT $pump/team/dirk '{"role":"distributor","countries":["DE"]}'

call $will PUT $pump/papers/a5 '{"capacity":40}'
call $will PUT $pump/countries/DE '{"languages":["de"]}'
call $will PUT $pump/countries/FR '{"languages":["fr"]}'
call $will PUT $pump/statements/latex '{"required_in":["DE","FR"],"forbidden_in":[],"translations":
  {"de":{"text":"Enthält Latex.","lines":1},"fr":{"text":"Contient du latex.","lines":1}}}'

# Germany and France share one leaflet. Ada releases it, and Mia has 5,000 printed.
version=$(call $ada GET $pump/plan | field version)
leaflet=$(call $ada POST $pump/revisions "{\"version\":$version}" | field id)
call $mia GET $pump/leaflets/$leaflet/sheet
call $mia PUT $pump/stock/$leaflet '{"copies":5000}'

# The French changes. The next revision reissues the leaflet, and Germany can use up the old one.
call $will PUT $pump/statements/latex '{"required_in":["DE","FR"],"forbidden_in":[],"translations":
  {"de":{"text":"Enthält Latex.","lines":1},"fr":{"text":"Contient du latex naturel.","lines":2}}}'
version=$(call $ada GET $pump/plan | field version)
call $ada POST $pump/revisions "{\"version\":$version}"
call $dirk GET $pump/countries/DE/leaflet
```

The last reply gives Germany its new leaflet, and lists the old stock as still `usable` there.

### Before you rely on it

**Set `DEVICE_KEY`** to a long random value, and give it only to those who make your devices. Anyone
can sign up, so without it a stranger can make a look-alike device and seat your distributors on it,
or fill the server. Whoever has the key can still seat any account. A restart can change the key,
and devices that exist work on without it. If it's set but empty, the service refuses to start.

**To back up, stop the service and copy its data folder.** To restore, stop it and put the copy in
that folder's place. A data file that's cut short after a kill can lose its last releases, and their
bans with them.

**Name and number statements before the first release.** Their names set their order on the sheet,
and renaming a required one discards its stock, though no word has changed.

**A ban catches only the exact text.** It misses one that differs only in spacing, or in how an
accent is encoded.

## What is proved, and what is only tested

A proof covers every input, and a test covers only the cases that it tries. [Routes](#routes), below,
explains the replies that are named here. These limits apply to all that follows.

- The proofs trust the library's store and sign-in, and don't rule out a 500.
- They stop at the function that makes a reply. That a route passes it the right device, country,
  leaflet and caller, and sends the result as JSON, is only tested.
- "Forbids" covers a statement's name, its exact wording and its [kept wordings](#bans), but not what
  it had under an earlier name.
- "Fits" goes by the `lines` that writers give. Nothing measures the text.

**Proved**

- *Stock.* A listed leaflet is declared usable in a country exactly when it has all of that country's
  required statements, in all of its languages and the approved wording, and nothing that it forbids.
  That has to hold under both the released and the latest requirements. It may still have outdated
  text that the country neither requires nor forbids. That staff see all of the stock is only tested.
- *The plan* is made from the device's latest requirements and all of its stock. It lists each
  leaflet in stock once, with just the countries that it's right for, and discards it exactly when
  there are none. It also lists each country where the release would withdraw it.
- *Bans.* If a plan and the latest release both forbid a statement in a country, each leaflet that
  the released ban rules out there is still ruled out in the plan, however it's been reworded. The
  plan's `lifted_bans` are exactly the other released bans. That each comes once, and in order, is
  only tested.
- *Releases.* An approval saves a plan only if the approval, the plan and the device all have the
  same version. A plan is made only from papers, countries, statements, stock and what's been
  released. No route lowers a version. That a plan carries the version of the data that it was made
  from, so that what's released is what was reviewed, is only tested.
- *Saved data.* Revisions are numbered in order, and the released requirements change only with one.
  The latest revision always gives each released country exactly one saved leaflet, which meets the
  released requirements and fits its paper. That rests on the check of each plan, below. It doesn't
  cover data that was saved by another program, or some [older data](#older-data).
- *A distributor's leaflet.* In data that the last rule covers, a released country's distributor
  always gets that leaflet. In any data, they're shown the stock that suits their country, that a
  revision issued, allowed or withdrew there, or that an upgrade of older data kept on their list,
  and no other. The reply depends only on that leaflet, the revision's number, which of that stock
  is left and their own country's requirements. Asking for another country gets one fixed refusal.
  The order of the stock and the time that a reply takes aren't covered.
- *Print orders* are made from the device's demand, all of its stock, its latest revision and its
  requirements. Each country that has a demand is listed once, and its stock, printing and unmet
  copies add up to exactly that. It takes only stock that's usable there. The rest is printed if its
  own leaflet is usable, and is otherwise unmet. Each copy in stock is taken once or left over.
  That rests on the check of each order, below. Each country's `status`, the list of what to
  `print`, and what a preview is made from are only tested.
- *A share* is refused just as that country's leaflet is. It adds up to the country's demand, takes
  only stock that the same caller is shown as usable, and prints only if the country's own leaflet
  is usable. That it matches the print order, so that shares together never take more than is in
  stock, is only tested.
- *A sheet* has each of its leaflet's translations exactly once, with the same words and lines, by
  language and then by name. Its only other block is the mark with the leaflet's id, which comes
  last, and is there exactly when a line is free. Its `lines` is the blocks' sum, and fits the paper
  if the leaflet does. It's made from just the id and the leaflet, which no route alters. Its
  refusals are only tested.
- *Roles.* No route lets anyone but a writer change requirements, anyone but an approver release, or
  anyone but a manager count stock, set demand or change an existing device's team. None alters or
  removes a revision or a released leaflet.
- *Making a device* takes the service's exact key, if it has one. Reading the key from the setting
  and from the body is only tested.
- *Teams.* A device's requirements, revisions, leaflets, stock and demand are read for no caller
  outside its team. The service itself also reads them, to check a change and to upgrade older data.

**Checked on every plan**

The checks are proved to mean the following of the set that's shown and released. A plan that failed
one would get 500, and couldn't be released.

- Each country has exactly one entry. Its id leads to a leaflet that has all that the country
  requires and nothing that it forbids.
- Each leaflet fits an available paper, has only approved wording and lengths, and is described
  rightly by its entry's `paper`, `capacity` and `lines`.
- No leaflet has a statement that no country requires.
- No country gets a new leaflet if one in stock meets its requirements and could be printed again.
- Stock is marked `keep` exactly when that very leaflet is in the set, and an entry `needs_printing`
  exactly when it isn't in stock.

**Checked on every print order**

The check is proved to mean the following. An order that failed it would get 500.

- No country takes more than it needs or anything unusable, and no more is taken than is in stock.
- No other sharing of the stock is better by [the order's four aims](#print-orders) in turn. So none
  leaves less unmet, and none prints less without leaving more unmet.

**Checked at every change**

A change that broke one of these would be refused.

- A change to anything that a plan is made from raises the device's version.
- A revision releases exactly the requirements that the writers have at that moment, with the
  wordings that the release before it left them.
- Only an upgrade of older data records stock that has to stay on a distributor's list.
- Only a released leaflet is in stock, and a device has a manager.
- A device keeps to the quotas on numbers of rows and on the total size of its releases. Adding up
  that size is only tested.

**Only tested**

- Random histories of edits, counts, releases and restarts get the plan, stock, sheet and distributor
  replies that a plain model expects. That includes `replaces`, `on_hold_in`, and when a plan is
  blocked or stale. In those histories, no stock leaves a distributor's list while copies are left,
  and each sheet is the same at the end as at its release.
- A plan is found whenever no problem is listed, and has the fewest new leaflets when it says
  `is_fewest`. The search is compared with trying every grouping of up to eight countries, and
  whole plans with the model where statements share their words.
- An order is found that passes its check. It's compared with trying every sharing of up to four
  countries, and with the model in those histories. There, each preview is the order that follows
  its release, each share is its entry in the order, and demand makes no review stale and is
  changed by no other step.
- What's released is what was reviewed, even with edits at the same time, and survives crashes and
  disk faults. `test/run.stet` releases on the built program, kills it and reads everything back.
- A copy of the data folder can be put back, as `test/backup.stet` does, and
  [older data](#older-data) is upgraded.
- The key isn't in the saved data, the log or a reply, and an empty one stops the start.
- No route tells a distributor of another country's stock or text, or tells another team of a
  release. Those tests play one scene with and without the secret, and compare the replies. But
  where countries compete for a leaflet, a share's numbers move with what the others need and have.
- A device within its quotas can be planned and released. `test/full_stock.stet` draws two devices
  with a full stock, or as many as `SHAPES` says. One request for such a device can take 250 MB of
  memory.
- The rest of the HTTP behavior is only tested, and so are the quotas on text.
  `slow/largest.py tmp/main` fills devices with countries, text, stock, releases and demand. The
  slowest requests there are a plan, an approval, a preview and a share. They have taken up to 40
  seconds of the two minutes that they're allowed.

## Routes

`POST /join` and `POST /login` take a `name` and a `password`, and return a bearer `token`, which
`POST /logout` ends. `POST /devices` takes a `name`. If the service has a `DEVICE_KEY`, it takes that
too, as `key`, and gets 403 `not_allowed` without it. `GET /devices` lists yours, up to 1,000 at a
time. If a list has a `next`, pass it as `?from=` to get more. `GET /healthz` is for monitoring.
The rest are under `/devices/:device`, where "staff" is any role but distributor.

| Route | Who | Body or reply |
|-|-|-|
| `PUT`, `DELETE /team/:name` | manager | `role`, and a distributor's `countries` |
| `PUT`, `DELETE /papers/:name` | writer | `capacity`, in lines |
| `PUT`, `DELETE /countries/:code` | writer | `languages` |
| `PUT`, `DELETE /statements/:name` | writer | `translations`, `required_in`, `forbidden_in` |
| `GET /team`, `GET /requirements` | staff | What those routes saved |
| `GET /plan` | staff | The proposed `leaflets`, their `contents`, what becomes of the `stock`, the `lifted_bans` and a `version` |
| `POST /revisions` | approver | That `version`. It gets 409 `stale_plan` if the requirements, stock or revisions have changed |
| `GET /revisions`, `/revisions/:number` | staff | Newest first, up to 20 at a time |
| `GET /leaflets/:id` | staff | The text of any leaflet that was ever released |
| `GET /leaflets/:id/sheet` | staff | That leaflet for the printer: its `leaflet_id`, `paper`, `blocks` and their total `lines` |
| `PUT /stock/:id` | manager | The `copies` of that leaflet that are left, or 0 |
| `GET /stock` | staff | Where each leaflet in stock is usable or on hold today |
| `PUT /demand/:code` | manager | The `copies` that a country needs for the coming period, or 0 |
| `GET /demand` | staff | Each country's `demand` |
| `GET /print-order` | staff | How to meet that demand from today's stock and the latest `revision` |
| `GET /plan/print-order` | staff | The order that would follow if today's plan were released, with the plan's `version` |
| `GET /countries/:code/leaflet` | its distributor, staff | The released leaflet, and the `status` of it and of the stock there |
| `GET /countries/:code/share` | its distributor, staff | That country's entry in the print order, and the `revision` |

An error is `{"error": code, "message": …}`. Requirements that can't be printed get 409 `blocked`,
with `problems`: `no_paper`, `missing_translation`, `forbidden_wording`, `too_long`,
`nothing_required` or `set_too_large`. [NOTES.md](NOTES.md) has the spelling of names, the quotas
and the finer rules.

### Stock

A revision gives each leaflet in stock an `action`: `keep` (it's in the set), `use_up` (it isn't,
but is still right in `usable_in`) or `discard`. `withdrawn_in` has the countries where it stops
being right. That list is a record of the day. For today's answer, read a `status`: `usable`,
`on_hold` (an edit that isn't released yet rules it out) or `unusable`. A distributor is shown only
the stock that suits their country, or once did. Any other is unusable there.

### Print orders

A print order lists the `countries` that have a demand, each with its own leaflet's `status` (or
`not_released`), what it takes `from_stock`, and how many copies are `to_print` or `unmet`. It then
totals what to `print` and the stock that's `left_over`. A country takes any stock that's usable
there, and prints the rest as its own leaflet if that's usable. The order has the fewest copies
unmet, then the fewest printed, then uses up the most of the leaflets that have left the set, and
then gives countries the most of their own. It knows nothing of prices or minimum runs. It reserves
nothing, and changes no count.

### Sheets

A sheet's `blocks` are what to print, from top to bottom. Each translation is one, with its
`language`, `text` and `lines`. Languages come in byte order, and within one, statements come in byte
order of their names, which aren't shown. So **writers set the order of statements by their names,**
such as `01-intended-use`. Pad the numbers, since `10-ce` comes before `2-use`. Last comes the mark,
which has the leaflet's id and no `language`: `{"text":"REF 9d736f5893afdd88","lines":1}`.
**A leaflet that fills its paper exactly has no mark,** since there's no line left for it. That goes
by the paper as it was released. Before a release, it shows as a plan's entry whose `lines` equal its
`capacity`.

### Bans

A country that forbids a statement forbids its name, and also each of its translations, under any
name and in any language. Only a whole text that's the same character for character is caught,
whatever its `lines`. A near copy isn't, and nor is a text that only contains the words. A sheet's
mark is no statement, so no ban covers it.

A statement that a release forbids anywhere keeps that release's wordings, for as long as each later
release forbids it in some country. Its ban covers these *kept wordings* as well as today's, in every
country that forbids it, so rewording it frees no stock. `GET /requirements` doesn't show them. **A
statement under a new name begins with none.** So if you rename one that has been reworded, keep the
old one too, with its bans and no requirement, or stock with its old words can become usable again.

**An approver should read the plan's `lifted_bans`,** since an edit from an old copy of a statement
can lift a ban. It has each `country` and `statement` that the released requirements forbid and the
latest don't, in byte order of country and then of statement. It goes by name, so it includes a ban
whose statement was renamed or deleted, or whose country was dropped. It blocks nothing.

## Older data

You can skip this section unless your data was saved by an earlier build of the service.

The first start on such data upgrades it, which can take a minute for a device at its quotas. Back
it up first, since the earlier build won't start on it afterward. Revisions and leaflets read as they
did. Where a new rule affects a plan, its version goes up, so an approver has to review it again.

- **The first builds forbade a statement by its name alone,** and not by its wording. The upgrade
  raises the version of each plan that the wording may change. Stock that the wording rules out stays
  on its distributors' lists, as `unusable`. A released leaflet may have forbidden wording too, which
  is why the proof about saved data doesn't cover it. Its country gets it as `unusable` until the
  next release.
- **Later builds forbade the wording, but had no kept wordings.** Their plans listed no lifted bans,
  and could keep a leaflet with a statement that no country required. Such a leaflet stays in its set
  until the next release. On their data, and on that of the first builds, the upgrade raises the
  version of each plan that lifts a ban or has changed. Each ban begins with the latest release's
  wordings, so a wording from before that isn't recovered.
- Data from a build that had no demand opens with none. Releases that were saved by a build without
  the quota of 1 GB don't count toward it.

The upgrades are only tested. `test/upgrade_wording_bans.stet` and `test/upgrade_kept_wordings.stet`
each open data that one of those builds saved.
