# Custodians of a Split Key

An election key is too important for one person to keep, so an oversight team splits it among several
custodians. This HTTP service keeps the team's record of who holds each part, and who has ever held or
seen it. From that it works out whether the key can still be used, and whether any one person or
organization could use it alone. It recommends a new custodian or a fresh split when one is needed, and
proposes who should attend each ceremony at which the key is used. It never stores any part of the key.

## The words that it uses

- A **piece** is one part of the key. One person, its **holder**, keeps it, usually in a sealed envelope
  with a serial number. A piece that has no envelope is **open**. It's **held** until it's lost or destroyed.
- A **quorum** is enough pieces to use the key, and the **threshold** says how many that is. A 2-of-3 key
  has three pieces, and any two of them are a quorum.
- A **generation** is a set of pieces that were issued together. A **reissue** splits the same key afresh,
  and so starts a new generation. Pieces of different generations never add up to a quorum, but a quorum
  of an old generation still opens the key.
- A piece is **known** to everyone who has opened it, seen it or been given it open. It's also known to
  the organizations that employ them then or later, and an organization still knows it after they leave.
- A sealed piece counts against those who **could open** it, who are its holder and their employers. An
  employer that the holder has left still counts, until the seal is next found intact.
- A piece is **leaked** if a stranger may have seen it, because its seal was found broken or it was lost
  while open. That can't be undone. A piece that was lost while sealed is cleared if it's found intact.
- A **party** is a person or an organization. Its **worst case** is the pieces that it knows or could open,
  and all that are lost or leaked.
- At a **ceremony**, holders open a quorum of pieces to use the key. Its **minutes** say which were opened.

## Running it

    stet build
    ADMIN_NAME=root ADMIN_PASSWORD='a long password' tmp/main

The server listens on 127.0.0.1:8080 and saves its data in data/. Set `HOST`, `PORT` or `DATA` to change
those. Run the rest in another shell, which needs curl and Python 3. Each `#>` line shows what the
command above it prints.

First log in, add five people, and split a key among Mari, Jaan and Kati so that any two can use it. Mari
and Liis both work for an organization called RIA.

```sh
url=http://127.0.0.1:8080

# Prints fields of a JSON reply, such as `holder.name`.
field() { python3 -c '
import functools, json, sys
reply = json.load(sys.stdin)
step = lambda value, name: value[int(name) if name.isdigit() else name]
print(*(functools.reduce(step, path.split("."), reply) for path in sys.argv[1:]))' "$@"; }

token=$(curl -s $url/login --json '{"name":"root","password":"a long password"}' | field token)
api() { curl -s -X "$1" "$url$2" -H "Authorization: Bearer $token" ${3:+--json} ${3:+"$3"}; }
add() { api POST /people '{"name":"'$1'","employers":['$2'],"is_available":true}' | field id; }

ria=$(api POST /organizations '{"name":"RIA"}' | field id)
mari=$(add Mari \"$ria\"); liis=$(add Liis \"$ria\"); jaan=$(add Jaan); kati=$(add Kati); ott=$(add Ott)
key=/keys/$(api POST /keys '{"name":"Riigikogu 2027","threshold":2,"pieces":[
  {"holder":"'$mari'","envelope":"E-1"}, {"holder":"'$jaan'","envelope":"E-2"},
  {"holder":"'$kati'","envelope":"E-3"}]}' | field id)
api GET $key/assessment | field status recommendation.action
#> sound no_action
```

Jaan leaves, so the service recommends that Ott take his piece. Liis can't have it, because RIA would then
have two. The handover to Ott is planned first, and completed once the envelope has changed hands.

```sh
api PUT /people/$jaan '{"name":"Jaan","employers":[],"is_available":false}' > /dev/null
api GET $key/assessment | field status recommendation.action recommendation.replacements.0.to.name
#> needs_action replace_custodian Ott

piece=$key/generations/1/pieces/2
api PUT $piece/handover '{"to":"'$liis'"}' | field message
#> RIA would have enough pieces to act alone.
api PUT $piece/handover '{"to":"'$ott'"}' | field holder.name planned_for.name
#> Jaan Ott
api POST $piece/handover/complete '{"to":"'$ott'","seal_intact":true}' | field holder.name envelope
#> Ott E-2
```

Now plan a ceremony. The service proposes Mari and Ott, with Kati in reserve. The minutes then say that
they opened their pieces and sealed them in new envelopes.

```sh
planned=$(api POST $key/ceremonies '{"purpose":"Count the votes","date":"2027-03-07"}')
echo "$planned" | field proposal.attendees.0.holder.name proposal.attendees.1.holder.name
#> Mari Ott
echo "$planned" | field proposal.reserves.0.holder.name
#> Kati

ceremony=$key/ceremonies/$(echo "$planned" | field id)
api POST $ceremony/minutes '{"generation":1,"pieces":[
  {"piece":1,"holder":"'$mari'","seal_intact":true,"new_envelope":"E-4"},
  {"piece":2,"holder":"'$ott'","seal_intact":true,"new_envelope":"E-5"}]}' |
  field minutes.pieces.0.new_envelope minutes.pieces.1.new_envelope
#> E-4 E-5
```

Piece 1 is now known to RIA and Mari, and piece 2 to Ott. Nobody knows two, so the key is sound.

```sh
api GET $key/generations/1 | field pieces.0.known_to.0.name pieces.0.known_to.1.name pieces.1.known_to.0.name
#> RIA Mari Ott
api GET $key/assessment | field status recommendation.action
#> sound no_action
```

## Routes

Bodies are JSON, and a `?` marks an optional field. An error is `{error, message}`. A history or a list of
ceremonies comes in pages, so pass its `next` as `?from=`, and choose its size with `?limit=`. A write
that's sent again within a day, with the same `idempotency-key` header, isn't done twice. `PIECE` stands
for `/keys/:key/generations/:number/pieces/:piece`, where both numbers start at 1. [NOTES.md](NOTES.md) has
the finer rules, such as which refusal comes first.

### Signing in

An *auditor* may read everything, a *recorder* may also write, and an *admin* also manages accounts.
Custodians don't need an account.

| Route | Body, and what it does |
|-|-|
| `POST /login` | `{name, password}`. Send its `token` as a bearer token |
| `POST /logout` | Ends that token's session |
| `POST /password` | `{password, new_password}` |
| `GET`, `POST /accounts` | `{name, password, role}` |
| `POST /accounts/:id/disable` | Disables any account but the admin's own |
| `GET /healthz` | Needs no token |

### Keeping track of people and their employers

| Route | Body, and what it does |
|-|-|
| `GET`, `POST /people`; `GET`, `PUT /people/:id` | `{name, employers, is_available}` |
| `GET /people/:id/pieces` | Lists every piece that they've held or seen |
| `GET /people/:id/history` | Shows what was recorded about them, when and by whom |
| `GET`, `POST /organizations` | `{name}`. Shows `merged_into`, which is an id or null |
| `POST /organizations/:id/merge` | `{into}`. Merges the duplicate `:id` into the one that's kept, for good |

Someone who isn't available can't be issued a piece or be the recipient of a planned handover, and the
service recommends a replacement for any piece that they hold. If they'll only miss one date, list them
in that ceremony's `absent` instead.

If an organization was entered twice, merge the duplicate into the other. All of its staff move to the kept
one, which takes its place in their `employers` unless it's already there. **Every piece that the duplicate
knew or could open then counts for the kept one,** in every generation, so read the assessments afterward.
The duplicate stays in the list with its name taken, and giving it as an employer, in `seen` or in another
merge is 409 `organization_merged`.

### Issuing and reissuing a key

| Route | Body, and what it does |
|-|-|
| `GET`, `POST /keys` | `{name, threshold, pieces: [{holder, envelope?}]}` |
| `GET /keys/:key/generations/:number` | Shows each piece's holders and envelope, and who knows it or could open it |
| `GET /keys/:key/history` | Shows what was recorded about the key, when and by whom |
| `GET /keys/:key/reissue?threshold=&pieces=&without=` | Proposes `{threshold, holders, largest_share}`, and saves nothing |
| `POST /keys/:key/generations` | `{threshold, pieces}`. Reissues the key |

An issue or a reissue is 409 `would_act_alone` if it would give any party a quorum. It's 409
`envelope_taken` if two of its pieces have exactly the same envelope number, or if one has the present
number of an undestroyed piece of that key. So a reissue with envelopes is refused if it's sent twice.

When you ask for a proposal, `threshold` and `pieces` default to the current generation's, and `without`
has the ids of people to leave out, separated by commas. The `holders` are different available people whom
an issue would accept, and `largest_share` is the most pieces that one party would get. The service makes
that as small as it can, and then keeps as many holders of unleaked current pieces as it can. Both fields
are null if nobody fits.

### Recording what happens to a piece

Send a fact to `POST PIECE/facts`, as `{type, …, note?}`. A fact is recorded however bad it is, and the
assessment then says what to do.

| `type` | Its fields | What happened |
|-|-|-|
| `opened` | `holder?`, `seal_intact` | Today's holder opened the envelope |
| `sealed` | `envelope` | An open piece was put in an envelope with this serial number |
| `inspected` | `seal_intact` | The seal was checked |
| `handed_over` | `to`, `seal_intact` | It changed hands without a plan |
| `seen` | `people?`, `organizations?` | Someone else saw it |
| `lost` | | Nobody knows where it is |
| `destroyed` | `seal_intact` | It's gone for good, and takes no more facts except `seen` |

Any fact that has `seal_intact` finds a lost piece. `seal_intact: false` means that someone tampered with
the envelope, so the piece is then open, leaked, and known to all who could open it. If the holder broke
the seal, record `opened` with true instead.

These four refusals ask you to make the record clear. Each is a 409, and applies to minutes too.
- `holder_needed` means that the piece has changed hands, so `holder` has to say who opened it.
- `not_holder` means that `opened` doesn't name today's holder, or that minutes name someone who has never
  held the piece.
- `former_employer` means that an opening by today's holder, with an intact seal, would clear an
  organization that they've left. That's one which could open the piece, doesn't know it and isn't merged
  away, and the reply names one at a time as its `party`. First record `seen` for it if the opening came
  before they left, or else record `inspected`.
- `not_sealed` means that a broken seal is reported for a piece that's open on record and not leaked. First
  record the missing `sealed`, or send true if it had no envelope. A completed handover gets this too, but
  minutes that name a former holder or use a destroyed piece don't.

### Handing a piece over

| Route | Body, and what it does |
|-|-|
| `PUT PIECE/handover` | `{to, note?}`. Plans a handover, in place of any earlier plan for the piece |
| `DELETE PIECE/handover` | Cancels the plan, as a loss, a destruction or an unplanned handover also does |
| `POST PIECE/handover/complete` | `{to, seal_intact, note?}`. Records that the planned handover was made |

A plan needs a piece that's held. It's 409 `would_act_alone` if the recipient or one of their employers
would have a quorum, counting the pieces that they know, could open or are due to be given. It's checked
again when it's completed. Until then, the assessment lists it in `blocked_handovers` if that check would
fail.

The check doesn't suppose that they have the lost and leaked pieces too, since one loss could then stop
every handover. Instead, the reply to a plan warns in `would_expose` of those who would have a quorum with
them.

### Finding out what to do

`GET /keys/:key/assessment` says how safe a key is. The assessment, and each key in `GET /keys`, has the
first `status` that applies:

| `status` | When |
|-|-|
| `compromised` | Someone may know a quorum of some generation, counting its lost and leaked pieces |
| `closing` | The key is closed, and some piece of any generation is held |
| `ended` | The key is closed |
| `unusable` | No generation has a quorum that's held by available people |
| `needs_action` | The recommendation isn't `no_action`, or an earlier generation has a held piece |
| `sound` | None of those applies |

**Only a new key cures a quorum that was really seen.** A reissue doesn't, and nor does destroying the
pieces. But if a lost piece makes up the quorum, finding it with its seal intact can lift `compromised`.

The `recommendation` is about the current generation alone:

| `action` | When |
|-|-|
| `no_action` | Every holder is available, nobody's worst case is a quorum, and there's no reason to reissue |
| `inspect_seals` | Finding the `seals_to_inspect` intact would clear a holder's former employer |
| `replace_custodian` | Its `plans_to_cancel`, `seals_to_inspect` and `replacements`, in order, would put things right |
| `reissue` | One of the `reasons` below applies |
| `key_closed` | The key is closed. The recommendation's lists are empty |

| Reason to reissue | What it means |
|-|-|
| `quorum_seen` | Someone may know a quorum, counting the lost and leaked pieces |
| `quorum_lost` | Less than a quorum is still held |
| `no_spare_piece` | Pieces have gone, and exactly a quorum is left |
| `no_safe_replacement` | No safe handovers were found. Adding a suitable person may lift this |

The `exposure` has three counts for each party: the pieces `known` to it, those `within_reach` if it also
opened the envelopes that it could, and its `worst_case`. `is_exposed` means that someone's worst case is a
quorum.

`usable_generation` is the newest one with a quorum available, or null. Each of the `earlier_generations`
lists its held pieces in `pieces_to_destroy`, but only if `usable_generation` is later than it or the key
is closed.

### Holding a ceremony

| Route | Body, and what it does |
|-|-|
| `GET`, `POST /keys/:key/ceremonies`; `GET`, `PUT …/:id` | `{purpose, date, absent?}`. A single ceremony shows its `proposal` |
| `POST /keys/:key/ceremonies/:id/minutes` | `{generation, pieces: [{piece, holder?, seal_intact, new_envelope?}], note?}` |

A proposal has `attendees`, who bring exactly a quorum, and `reserves`, who could come instead. It's worked
out from today's holders of the current generation, whatever the ceremony's date. It's null if no quorum
can come, once there are minutes, or once the key is closed. The pieces that the recommendation hands over
are kept in reserve, if a quorum can come without them.

Read a proposal's two warnings before you follow it. `would_know_quorum` has those who would know a quorum
once the chosen pieces were opened. `would_expose` has the attendees and employers who would, if they also
had the lost and leaked pieces. Each piece counts once.

Minutes need a quorum from one generation, which may be an old one, so record fewer pieces as `opened`.
Each piece is then known to whoever opened it, and stays open unless it has a `new_envelope`.

If you enter minutes late, after a piece has been handed on or destroyed, name whoever opened it as its
`holder`. A destroyed piece needs that even if it never changed hands (409 `piece_destroyed`), and its last
holder counts as a former one. Minutes that name a former holder do this to the piece:
- It counts as `seen` by them, and a broken seal leaks it.
- `new_envelope` replaces its envelope, if it has one today.
- Without a `new_envelope` it's open. It counts as `seen` by everyone who has held it since they first did,
  and is known to all who could open it today.
- Its holder, its plan and who could open it stay as they are, since nobody has checked today's seal. A
  destroyed piece stays destroyed.

### Closing a key

When a key is no longer needed, send `{name, note?}` to `POST /keys/:key/close`. That can't be undone, so
it takes the key's exact name (409 `wrong_name`). It cancels the key's plans in every generation. The key
then shows `is_closed`, and the assessment's own `pieces_to_destroy` lists the current generation's held
pieces.

After that, a reissue or its proposal, a planned handover, planning or changing a ceremony, and closing it
again are all 409 `key_closed`. Facts, changes of job and the minutes of planned ceremonies still count.

## Limits

### Mistakes that it can't catch or take back

- **A wrong `seen` or merge can leave a key `compromised` for good.** No entry can be taken back, and the
  status covers every generation, even after a reissue.
- **`PUT /people/:id` replaces the whole record.** If you send a stale one, it ends any job that has been
  added since, with no warning. Read the person again first.
- Look-alike punctuation makes a different name, as with a non-breaking hyphen or a curly apostrophe. So
  does a translation, or a letter from another alphabet. **People can't be merged,** so someone who is
  entered twice is counted as two people, and could be given a quorum.
- A new key that's sent twice is saved twice, and so is a reissue without envelopes, unless it has an
  `idempotency-key`.
- If a reissue was already saved twice, the earlier copy is still listed to destroy, though its envelopes
  are the real ones. **Don't destroy those envelopes.**
- Envelope numbers are checked only at an issue, and not when a piece is sealed again.

### Entries that are made late

An entry is judged by what's on record when it's made. So after a late one, a key can be `sound` though
someone may have seen a quorum. Use `seen` to add any person or employer that was missed.

- An opening counts for the employers that people have when it's entered. An employer that a former holder
  has left still needs `seen`, and so does one that a seal check cleared before the opening was entered.
- An `opened` fact with an intact seal finds a lost piece. If the opening came before the loss, record
  `seen` instead.
- Minutes can't use a piece that's lost today, even if the ceremony came before the loss. Record its opener
  with `seen`.
- Minutes that name today's holder are taken to be of today. If the piece has been away and come back,
  whoever held it open in between needs `seen`.
- If late minutes leave a piece open that has since been lost and found, that loss doesn't leak it.
- Late minutes overwrite a newer envelope number, or leave the piece open on record if they give none.

### Advice that isn't the best

- The search for handovers has a limit, so it can advise a reissue where handovers would do. With many
  candidates, it can miss with just three custodians to replace. It has been seen to miss with three to
  replace and about 70 people to choose from, and with four and about 20.
- It also advises a reissue if the only other cure is to move a piece that's causing no trouble, so as to
  make room for one that is.
- The advice can have more handovers than are needed, or pass over a planned handover that would do.
- `blocked_handovers` covers only the current generation, though a plan in an old one can be blocked too.
- When people have several employers, a ceremony's proposal can spread the attendees over organizations
  less than it might. Once a key is `compromised`, it can expose a second party needlessly. If more than 12
  pieces can come, it can miss a choice that completes nobody's quorum.
- If a ceremony can't do without a piece that's to be handed over, its proposal opens that piece. **That
  can lead to a reissue,** even if both of its warnings are empty.
- A reissue's proposal is the best one if no candidate has several employers, or if there are at most 16
  candidates. Beyond that it can miss the best, or give null though someone fits. Whoever it does propose
  is still accepted.

### Sizes

- There can be 1,000 people with 10 employers each, 1,000 organizations, 2 to 50 pieces in a generation,
  and 500 generations over all keys. After 500, no key can be issued or reissued.
- A name may have 200 characters, and a note 2,000. An address has room for about 950 ids in `without`, and
  a longer one is 414.
- One change may write 64 MiB (or else 413) and take about a second (or else 422). One that's refused
  changes nothing. Three requests rewrite many generations at once, and so can reach those limits:
  - A change of jobs rewrites every generation that the person has touched. If everyone has 10 employers,
    it's refused with 20 generations of 50 pieces that 1,000 people have seen, or 500 that 5 have seen. The
    old employers then stay on record.
  - A merge is refused at the same sizes, and is near the limit with 10 generations that 1,000 people have
    seen, or 500 that 2 have. The number of staff hardly matters: moving 999 people in 500 generations
    takes about half a second.
  - Closing a key rewrites every generation that has a plan, and is also refused if there are tens of
    thousands of plans. Cancel some of them first.

## What's proved, and what's only tested

The program is written in Stet, whose compiler can prove that a statement about the code holds for every
input. `stet prove` checks those proofs. `stet test` runs the tests, which try only some inputs.

**The proofs are about what's on record,** so they can't make up for a wrong or late entry (see
[Limits](#limits)). They take the store's word for how its tables work. They say nothing of a call that
panics, passes a limit, or fails one of the checks that are made on every call.

### Proved of every route, including any that's added later

- Nothing erases who has held a piece or who knows it, undoes a leak or a destruction, alters a
  history entry or the minutes of a ceremony, or deletes a record.
- Whoever could have opened a piece still counts, and a lost piece stays lost, until the history
  records a check of that piece's seal. Minutes that name a former holder aren't one.
- After an `opened` fact or minutes, every organization that could open a piece still could or knows it,
  unless it's been merged away.
- No issue gives a person or an organization a quorum. Nor does a new plan or a change of holder
  leave the recipient or their employers with one, unless the history records it as an unplanned
  handover.
- No issue gives a piece the envelope number of another undestroyed piece of that key.
- A closed key stays closed, and never gets a new generation or a new plan.
- Nobody works for an organization that has been merged away, and a merge is never undone.
- A merge moves all of the duplicate's staff to the kept organization, and every piece that the
  duplicate knew or could open then counts for that one.

### Proved of the function behind each of today's routes

- An issue is accepted exactly when the key is open, there are enough pieces, their holders are
  available, no person or organization would get a quorum, there's room for another generation, and no
  envelope number is taken. It carries nothing over from an earlier generation, and a piece is known
  from the start only if it has no envelope.
- A plan is accepted exactly when the key is open, the piece is in hand, the recipient is available and
  isn't its holder, and neither they nor an employer would have a quorum of that generation, counting
  what they've seen, could open or are due to be given. Completing it is judged in the same way,
  and is also refused for `not_sealed`.
- Closing succeeds exactly when the key is open and its exact name is given, and closes no other key.
- A merge succeeds exactly when it names two different organizations that haven't been merged away.
  It changes no other organization, and nobody's name, availability or other jobs.
- A fact about known people is refused only if it contradicts the piece's record, names an organization
  that's been merged away, or is an opening that doesn't name today's holder when it has to, or that
  would clear a former employer.
- A fact shows a piece only to whoever opens it, sees it or is handed it open, and to their employers.
  A broken seal also shows it to all who had access, and leaks it. A loss leaks it if it was open.
- A fact or a handover changes only the piece that it names. Minutes change only the generation that
  they name, which has to supply the whole quorum.
- Minutes are accepted only if they name a holder or former holder for each piece that has changed
  hands. Each piece is then known to whoever opened it and their employers, and a broken seal leaks it.
- A broken seal is never ignored. A fact, a completed handover or minutes that report one are refused, or
  leave the piece leaked.
- A recommendation is about the current generation alone. It's `no_action` only if available people
  hold a quorum and nobody could have one, even with the lost and leaked pieces. It's `key_closed`
  exactly when the key is closed, and otherwise `reissue` whenever a quorum may have been seen or is no
  longer held.
- An assessment's `is_exposed`, `has_quorum_available`, `earlier_generations`, `usable_generation`,
  `pieces_to_destroy` and `status` are exact. So are the pieces in `blocked_handovers`, for the current
  generation.
- Destroying every piece that's listed never takes away an open key's last available quorum.
- A key is never `sound` while anyone could have a quorum of any of its generations, even with the lost
  and leaked pieces.
- A ceremony's proposal has exactly a quorum of different pieces of the current generation, held by
  people who are available and not absent. There's one whenever that's possible and the key is open.
  That it's shown until there are minutes, and no longer, is only tested.
- Any holders that are proposed for a reissue are available and not in `without`, and `largest_share`
  is theirs. Finding them is only tested.

### Proved of one step within a route

That the route saves or shows the step's result is only tested.

- Minutes that name a former holder do to the piece just what's listed under "Holding a ceremony",
  even if it's destroyed. That this step is given the request's `new_envelope` is only tested.
- A merge adds only the kept organization to those who know or could open a piece, and only where the
  duplicate is among them.
- Minutes never use a lost piece, and use a destroyed one only if they name someone who held it.
- For an open key, `quorum_seen`, `quorum_lost` and `no_spare_piece` are given exactly when they're true.
  `quorum_seen` supposes that everyone has seen the lost and leaked pieces.
- `no_safe_replacement` is never given if canceling the plans, inspecting the seals and making one safe
  handover would put things right. **It can be wrong if several handovers would.**
- A plan's and a proposal's `would_expose` have just the parties described above.
- `would_know_quorum` has just those who would know a quorum once the chosen pieces were opened.
  It doesn't suppose that they have the lost and leaked pieces too.

### Checked on every call

These aren't proved, but the server fails a request that would break one.

- A change of jobs reaches every piece that the person knows or holds. What it passes on is proved.
- Only a recorder changes the records.
- Closing a key leaves it no plan, in any generation.
- The holders proposed for a reissue are enough different people, and give nobody a quorum.
- No new name of a person or an organization matches another. Which spellings match is only tested
  (src/names.tests).
- The history says just what was done to people, pieces and ceremonies, and that a key was closed, with
  when and by whom. Each change's new entries are replayed on the old records, and have to give the new
  ones. That doesn't cover the note of a fact, a handover or a closing. A merge that changes no person or
  piece leaves no entry.
- A recommendation's cancellations, inspections and handovers are tried in order on a copy of the
  generation. None is refused, and they leave nobody with a possible quorum.

### Only tested

The tests in src/scenes/ run the real server on a simulated network and disk, with a file for each
subject. Others compare the program with a slow, separate model, over generated histories. Those are small,
and [Limits](#advice-that-isnt-the-best) says where the advice is known to fall short.

- Each route passes on the key, generation and piece in its path, accepts valid minutes, and gives the
  right error code and the rest of its reply, including the counts in `exposure`. For the routes about
  pieces, src/service.tests compares the running server with a model of two keys, which have up to seven
  pieces.
- A recommendation lists the steps that were checked. In small cases, steps are found when inspections or
  several handovers of the troubled pieces would do, or when there's an outsider for each piece.
- Plans are canceled only as a last resort, blocked ones first, and only if they're in the way. The
  recommended replacement ranks as well as any other who would do (src/model.tests).
- A ceremony's proposal completes nobody's quorum, and doesn't lead to `quorum_seen`, if other attendees
  could avoid that (src/attendance.tests). It leaves out the pieces that are to be handed over if it can,
  and the recommendation can then still be followed after the ceremony (src/service.tests).
- A reissue's proposal is the best, and is null only if nobody fits. src/holders.tests compares it with
  every subset of up to 16 candidates, and with a count for 1,000 who have one employer each.
- A merge keeps the order of someone's employers, gives an entry to just the duplicate's staff, and is
  saved whole or not at all if the server crashes.
- A closed key refuses to plan or change a ceremony, and its recommendation's lists are empty.
- The tests also cover which attendee is preferred, the order of refusals, roles and accounts, crashes and
  races. test/largest.stet runs the built server on very large data, though not at every limit at once.
