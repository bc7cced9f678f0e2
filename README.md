# One Leaflet, Several Countries

An HTTP service that groups countries into shared printed leaflets for a medical device, and splits
or reissues them as required statements change.

Writers supply the papers, countries and statements. The service plans a set of leaflets: a country
keeps to a leaflet in stock if one will do, and the rest share as few new ones as it can find. An
approver releases the plan as a revision, which lists the stock to keep, use up or discard.
Distributors fetch their own country's leaflet.

## Running it

    stet build
    tmp/main

It listens on `HOST` (127.0.0.1) and `PORT` (8080), and saves its data in the folder `DATA` (data).
With curl 7.82 or later:

```sh
url=http://127.0.0.1:8080
field() { grep -o "\"$1\":\"\?[^\",}]*" | head -1 | sed 's/.*[:"]//'; }
sign_up() { curl -s $url/join --json "{\"name\":\"$1\",\"password\":\"a long password\"}" | field token; }
call() { curl -s -w '\n' -H "Authorization: Bearer $1" -X "$2" "$url$3" ${4:+--json} ${4:+"$4"}; }
mia=$(sign_up mia) will=$(sign_up will) ada=$(sign_up ada) dirk=$(sign_up dirk)

# Mia creates a device, and so is its manager.
pump=/devices/$(call $mia POST /devices '{"name":"Infusion pump"}' | field id)
call $mia PUT $pump/team/will '{"role":"writer"}'
call $mia PUT $pump/team/ada '{"role":"approver"}'
call $mia PUT $pump/team/dirk '{"role":"distributor","countries":["DE"]}'

call $will PUT $pump/papers/a5 '{"capacity":40}'
call $will PUT $pump/countries/DE '{"languages":["de"]}'
call $will PUT $pump/countries/FR '{"languages":["fr"]}'
call $will PUT $pump/statements/latex '{"required_in":["DE","FR"],"forbidden_in":[],"translations":
  {"de":{"text":"Enthält Latex.","lines":1},"fr":{"text":"Contient du latex.","lines":1}}}'

# Germany and France share one leaflet. Ada releases it, and Mia has 5,000 printed.
version=$(call $ada GET $pump/plan | field version)
leaflet=$(call $ada POST $pump/revisions "{\"version\":$version}" | field id)
call $mia PUT $pump/stock/$leaflet '{"copies":5000}'

# The French changes. The next revision reissues the leaflet, and Germany can use up the old one.
call $will PUT $pump/statements/latex '{"required_in":["DE","FR"],"forbidden_in":[],"translations":
  {"de":{"text":"Enthält Latex.","lines":1},"fr":{"text":"Contient du latex naturel.","lines":2}}}'
version=$(call $ada GET $pump/plan | field version)
call $ada POST $pump/revisions "{\"version\":$version}"
call $dirk GET $pump/countries/DE/leaflet
```

## Routes

`POST /join` and `POST /login` take a `name` and a `password`, and return a bearer `token`, which
`POST /logout` ends. `POST /devices` takes a `name`, and `GET /devices` lists yours. `GET /healthz`
is for monitoring. The rest are under `/devices/:device`, where "staff" is any role but distributor.

| Route | Who | Body or reply |
|-|-|-|
| `PUT`, `DELETE /team/:name` | manager | `role`, and a distributor's `countries` |
| `PUT`, `DELETE /papers/:name` | writer | `capacity`, in lines |
| `PUT`, `DELETE /countries/:code` | writer | `languages` |
| `PUT`, `DELETE /statements/:name` | writer | `translations`, `required_in`, `forbidden_in` |
| `GET /team`, `GET /requirements` | staff | What those routes saved |
| `GET /plan` | staff | The proposed `leaflets`, their `contents`, what becomes of the `stock`, and a `version` |
| `POST /revisions` | approver | That `version`. It gets 409 `stale_plan` if the requirements, stock or revisions have changed |
| `GET /revisions`, `/revisions/:number` | staff | Newest first, 20 at a time. Pass `next` as `?from=` |
| `GET /leaflets/:id` | staff | The text of any leaflet that was ever released |
| `PUT /stock/:id` | manager | The `copies` of that leaflet that are left, or 0 |
| `GET /stock` | staff | Where each leaflet in stock is usable or on hold today |
| `GET /countries/:code/leaflet` | its distributor, staff | The released leaflet, and the `status` of it and of the stock there |

A revision gives each leaflet in stock an `action`: `keep` (it's in the set), `use_up` (it isn't,
but is still right in `usable_in`) or `discard`. That list is a record of the day. For today's
answer, read a `status`: `usable`, `on_hold` (an edit that isn't released yet rules it out) or
`unusable`. A distributor is shown only the stock that suits their country, or that a revision once
cleared for it. Any other is unusable there.

An error is `{"error": code, "message": …}`. Requirements that can't be printed get 409 `blocked`,
with `problems`: `no_paper`, `missing_translation`, `too_long`, `nothing_required` or
`set_too_large`. [NOTES.md](NOTES.md) has the spelling of names, the quotas and the finer rules.

## How sure it is

**Proved**

- Given a leaflet and the requirements, the leaflet is declared usable in a country exactly when it
  has all of that country's required statements, in all of its languages and the approved wording,
  and nothing that it forbids. Between revisions, that has to hold for both the released and the
  latest requirements. A revision discards stock exactly when it's usable nowhere. Loading the right
  leaflets and requirements from the store is only tested.
- No route lets anyone but a writer change requirements, anyone but an approver release, or anyone
  but a manager count stock or change an existing device's team. None alters or removes a revision
  or a released leaflet. These proofs trust the library's store and sign-in.
- A device's requirements, revisions, leaflets and stock are only read for a member of its team, and
  a distributor who asks for another country's leaflet is refused.

**Checked on every call,** by a check that's proved to mean this. A plan that failed it would get
500, and couldn't be released.

- Each country has exactly one leaflet, which has all that it requires and nothing that it forbids.
- Each leaflet fits an available paper, and has only approved wording and lengths.
- No country gets a new leaflet if one in stock meets its requirements and could be printed again.

**Only tested**

- A plan is found whenever no problem is listed, and has the fewest new leaflets when it says
  `is_fewest`. The search is compared with trying every grouping of up to eight countries.
- What's released is what was reviewed, even with edits at the same time, and survives crashes and
  disk faults. A distributor gets that release's leaflet.
- The rest of the HTTP behavior, and the quotas. `slow/largest.py tmp/main` fills devices with
  countries, text and stock. The slowest request there takes about 7 seconds.
