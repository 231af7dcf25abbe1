# Custodians of a Split Key

An HTTP service for a team that splits an election key among custodians. It records who holds and
has ever held each piece, works out who could have seen too many, recommends a replacement custodian
or a full reissue, and proposes attendees for ceremonies. It never stores a piece itself.
[NOTES.md](NOTES.md) has the open questions and the finer rules.

## Running it

    stet build
    ADMIN_NAME=root ADMIN_PASSWORD='a long password' tmp/main

It listens on 127.0.0.1:8080 and saves its data in data/. `HOST`, `PORT` and `DATA` change those.
In another shell, split a key so that any two of three pieces open it:

```sh
url=http://127.0.0.1:8080
field() { python3 -c "import json, sys; print(json.load(sys.stdin)['$1'])"; }
token=$(curl -s $url/login --json '{"name":"root","password":"a long password"}' | field token)
api() { curl -s -X "$1" "$url$2" -H "Authorization: Bearer $token" ${3:+--json} ${3:+"$3"}; echo; }
add() { api POST /people '{"name":"'$1'","employers":['$2'],"is_available":true}' | field id; }

ria=$(api POST /organizations '{"name":"RIA"}' | field id)
mari=$(add Mari \"$ria\"); liis=$(add Liis \"$ria\"); jaan=$(add Jaan); kati=$(add Kati); ott=$(add Ott)
key=/keys/$(api POST /keys '{"name":"Riigikogu 2027","threshold":2,"pieces":[
  {"holder":"'$mari'","envelope":"E-1"}, {"holder":"'$jaan'","envelope":"E-2"},
  {"holder":"'$kati'","envelope":"E-3"}]}' | field id)

# Refused: "RIA would have enough pieces to act alone."
api PUT $key/generations/1/pieces/2/handover '{"to":"'$liis'"}'

# Jaan leaves. The service recommends Ott for his piece, and Mari and Kati for the count.
api PUT /people/$jaan '{"name":"Jaan","employers":[],"is_available":false}'
api GET $key/assessment | field recommendation
api POST $key/ceremonies '{"purpose":"Count the votes","date":"2027-03-07"}'
```

## Routes

Bodies are JSON, and a `?` marks an optional field. An *auditor* may read everything, a *recorder*
may also write, and an *admin* also manages accounts. An error is `{error, message}`. A history or a
list of ceremonies comes in pages: pass its `next` as `?from=`.

| Route | Body, or what it shows |
|-|-|
| `POST /login`, `POST /logout` | `{name, password}`. Send the `token` as a bearer token |
| `POST /password` | `{password, new_password}` |
| `GET`, `POST /accounts` | `{name, password, role}` |
| `POST /accounts/:id/disable` | |
| `GET`, `POST /organizations` | `{name}` |
| `GET`, `POST /people`; `GET`, `PUT /people/:id` | `{name, employers, is_available}` |
| `GET /people/:id/pieces` | Every piece that they've held or seen |
| `GET /people/:id/history`, `GET /keys/:key/history` | What was recorded, when and by whom |
| `GET`, `POST /keys` | `{name, threshold, pieces: [{holder, envelope?}]}` |
| `POST /keys/:key/generations` | A reissue: `{threshold, pieces}` |
| `GET /keys/:key/generations/:number` | Each piece's holders and envelope, and who knows it |
| `POST PIECE/facts` | `{type, …, note?}`, as below |
| `PUT`, `DELETE PIECE/handover` | Plans a handover, `{to, note?}`, or cancels it |
| `POST PIECE/handover/complete` | `{to, seal_intact, note?}` |
| `GET /keys/:key/assessment` | Availability, exposure and a recommendation |
| `GET`, `POST /keys/:key/ceremonies`; `GET`, `PUT …/:id` | `{purpose, date, absent?}`. Shows a `proposal` |
| `POST /keys/:key/ceremonies/:id/minutes` | `{generation, pieces: [{piece, seal_intact, new_envelope?}], note?}` |
| `GET /healthz` | Needs no token |

`PIECE` is `/keys/:key/generations/:number/pieces/:piece`, where both numbers start at 1.

| A fact's `type` | Its fields | What happened |
|-|-|-|
| `opened` | `seal_intact` | The holder opened the envelope |
| `sealed` | `envelope` | An open piece was put in an envelope with this serial number |
| `inspected` | `seal_intact` | The seal was checked, or a lost piece was found |
| `handed_over` | `to`, `seal_intact` | It changed hands without a plan |
| `seen` | `people?`, `organizations?` | Someone else saw it |
| `lost` | | Nobody knows where it is |
| `destroyed` | `seal_intact` | It's gone for good |

An assessment's `exposure` has three counts for each person and organization: the pieces `known` to
it, those `within_reach` if it also opened the envelopes it could, and a `worst_case` that adds the
lost and leaked pieces. `is_exposed` means that someone's worst case is a quorum.

| `recommendation.action` | When |
|-|-|
| `no_action` | Every holder is available, nobody's worst case is a quorum, and there's no reason to reissue |
| `inspect_seals` | Intact seals would clear a holder's former employer |
| `replace_custodian` | The listed inspections and then handovers, in order, would put things right |
| `reissue` | Its `reasons` are `quorum_seen`, `quorum_lost`, `no_spare_piece` or `no_safe_replacement` |

## What's proved, and what isn't

Proved, for every input:
- No route can erase who has held a piece or who knows it, or alter a history entry or the minutes
  of a ceremony. This takes the store's word for how its tables work.
- An open piece is known to its holder and to the employers on record for them.
- An issue is refused exactly when it would give one person or organization a quorum. So is planning
  or completing the handover of a piece that's in hand to a new holder, counting what the recipient
  and their employers have seen, could open or are due to be given. A completed handover never
  brings a quorum within reach of anyone who lacked one.
- The advice on a generation is "no action" only if available people hold a quorum and nobody knows
  or could open one. It's a reissue whenever a quorum may have been seen or is no longer held.
- A proposal has exactly a quorum of different pieces, held by people who can come. There's one
  whenever that's possible.

Checked on every call: a change of jobs reaches every piece that the person knows or holds, only a
recorder changes the records, each change to a person, a piece or a ceremony is in the history, and
recommended replacements leave nobody with a possible quorum.

Only tested: that each route gives those rules the right generation and people and reports their
answer, so that generations are never added together; what a broken seal or a loss exposes, which is
also compared with a separate model; which replacement or attendee is preferred; roles; and crashes,
races and the largest allowed data.
