# Custodians of a Split Key

An HTTP service for a team that splits an election key among custodians. It records who holds and
has ever held each piece, works out who could have seen too many, recommends a replacement custodian
or a full reissue, proposes new holders and attendees for ceremonies, and follows a closed key until
its pieces are gone. It never stores a piece itself.
[NOTES.md](NOTES.md) has the open questions and the finer rules.

## Running it

    stet build
    ADMIN_NAME=root ADMIN_PASSWORD='a long password' tmp/main

It listens on 127.0.0.1:8080 and saves its data in data/. `HOST`, `PORT` and `DATA` change those.
In another shell, split a key so that any two of three pieces open it:

```sh
url=http://127.0.0.1:8080
field() { python3 -c "import json, sys; print(json.load(sys.stdin)['$1'])"; }
token=$(curl -s $url/login --json '{"name":"root","password":"a long password"}' | field token)
api() { curl -s -X "$1" "$url$2" -H "Authorization: Bearer $token" ${3:+--json} ${3:+"$3"}; echo; }
add() { api POST /people '{"name":"'$1'","employers":['$2'],"is_available":true}' | field id; }

ria=$(api POST /organizations '{"name":"RIA"}' | field id)
mari=$(add Mari \"$ria\"); liis=$(add Liis \"$ria\"); jaan=$(add Jaan); kati=$(add Kati); ott=$(add Ott)
key=/keys/$(api POST /keys '{"name":"Riigikogu 2027","threshold":2,"pieces":[
  {"holder":"'$mari'","envelope":"E-1"}, {"holder":"'$jaan'","envelope":"E-2"},
  {"holder":"'$kati'","envelope":"E-3"}]}' | field id)

# Refused: "RIA would have enough pieces to act alone."
api PUT $key/generations/1/pieces/2/handover '{"to":"'$liis'"}'

# Jaan leaves. The service recommends Ott for his piece, and Mari and Kati for the count.
api PUT /people/$jaan '{"name":"Jaan","employers":[],"is_available":false}'
api GET $key/assessment | field recommendation
api POST $key/ceremonies '{"purpose":"Count the votes","date":"2027-03-07"}'
```

## Routes

Bodies are JSON, and a `?` marks an optional field. An *auditor* may read everything, a *recorder*
may also write, and an *admin* also manages accounts. An error is `{error, message}`. A history or a
list of ceremonies comes in pages: pass its `next` as `?from=`.

| Route | Body, or what it shows |
|-|-|
| `POST /login`, `POST /logout` | `{name, password}`. Send the `token` as a bearer token |
| `POST /password` | `{password, new_password}` |
| `GET`, `POST /accounts` | `{name, password, role}` |
| `POST /accounts/:id/disable` | |
| `GET`, `POST /organizations` | `{name}`. Shows `merged_into`, an id or null |
| `POST /organizations/:id/merge` | `{into}`. Merges the duplicate `:id` into the one that's kept, for good |
| `GET`, `POST /people`; `GET`, `PUT /people/:id` | `{name, employers, is_available}` |
| `GET /people/:id/pieces` | Every piece that they've held or seen |
| `GET /people/:id/history`, `GET /keys/:key/history` | What was recorded, when and by whom |
| `GET`, `POST /keys` | `{name, threshold, pieces: [{holder, envelope?}]}` |
| `POST /keys/:key/generations` | A reissue: `{threshold, pieces}` |
| `GET /keys/:key/reissue?threshold=&pieces=&without=` | Proposes `{threshold, holders, largest_share}` |
| `POST /keys/:key/close` | `{name, note?}`. Closes the key for good |
| `GET /keys/:key/generations/:number` | Each piece's holders and envelope, and who knows it |
| `POST PIECE/facts` | `{type, …, note?}`, as below |
| `PUT`, `DELETE PIECE/handover` | Plans a handover, `{to, note?}`, and shows `would_expose`. Or cancels it |
| `POST PIECE/handover/complete` | `{to, seal_intact, note?}` |
| `GET /keys/:key/assessment` | Availability, exposure and a recommendation |
| `GET`, `POST /keys/:key/ceremonies`; `GET`, `PUT …/:id` | `{purpose, date, absent?}`. Shows a `proposal` |
| `POST /keys/:key/ceremonies/:id/minutes` | `{generation, pieces: [{piece, holder?, seal_intact, new_envelope?}], note?}` |
| `GET /healthz` | Needs no token |

`PIECE` is `/keys/:key/generations/:number/pieces/:piece`, where both numbers start at 1.

| A fact's `type` | Its fields | What happened |
|-|-|-|
| `opened` | `holder?`, `seal_intact` | Today's holder opened the envelope |
| `sealed` | `envelope` | An open piece was put in an envelope with this serial number |
| `inspected` | `seal_intact` | The seal was checked, or a lost piece was found |
| `handed_over` | `to`, `seal_intact` | It changed hands without a plan |
| `seen` | `people?`, `organizations?` | Someone else saw it |
| `lost` | | Nobody knows where it is |
| `destroyed` | `seal_intact` | It's gone for good |

`seal_intact: false` for a piece that's open on record and not leaked is 409 `not_sealed`, in a fact, a
completed handover, or minutes about today's holder. First record the missing `sealed`, or send true if it
had no envelope. Minutes that name a former holder or use a destroyed piece aren't refused, and leak it.

In minutes and in `opened`, `holder` is who opened the piece. It's needed once the piece has changed
hands (409 `holder_needed`). `opened` has to name today's holder, and minutes someone who has held the
piece (409 `not_holder`). If minutes are entered after a later handover, name the former holder:
- The minutes show them, the piece counts as `seen` by them, and a broken seal leaks it.
- `new_envelope` replaces its envelope, if it has one today. Without that it's open, counts as `seen`
  by everyone who has held it since they first did, and is known to all who could open it today.
- This is no check of today's seal. The holder, the plan and who could open it stay.
- It counts for the present employers of those people. **An employer that someone has left since still
  needs `seen`.**

An `opened` fact, or minutes about today's holder, with an intact seal is 409 `former_employer` while the
piece's `could_open` has an organization that the holder doesn't work for, that isn't in `known_to` and
that isn't merged away. The message names it. First record `seen` for it, if the opening came before they
left, or else `inspected`. **An employer that was cleared before the opening is entered still needs `seen`.**

Minutes may use a piece that has since been destroyed if they name a `holder` who held it (or else
409 `piece_destroyed`). That's a former holder's opening, even if they were its last, and the piece
stays destroyed. Late minutes have three limits:
- They can't use a piece that's lost today, so record its opener with `seen`.
- If they name today's holder, they're taken to be of today. If the piece has been away and come back,
  whoever held it open in between needs `seen`.
- If they leave a piece open that has since been lost and found, that loss doesn't leak it.

If a quorum can come to a ceremony without the pieces that the current recommendation hands over, the
proposal's attendees are chosen from the rest, and those pieces are reserves. **Otherwise it may open one
of them, which can lead to a reissue,** even if `would_know_quorum` and `would_expose` are empty.

A plan's `would_expose` is a warning. It has those of the recipient and their employers who would have
a quorum, counting as the refusal does and adding the lost and leaked pieces. A proposal's has those
attendees and their employers who would know a quorum once the chosen pieces were opened, again adding
the lost and leaked pieces. Each piece counts once.

An assessment's `exposure` has three counts for each person and organization: the pieces `known` to
it, those `within_reach` if it also opened the envelopes it could, and a `worst_case` that adds the
lost and leaked pieces. `is_exposed` means that someone's worst case is a quorum.

`usable_generation` is the newest with a quorum available, or null. Each of the `earlier_generations`
lists its held pieces in `pieces_to_destroy`, but only if `usable_generation` is later than it or the
key `is_closed`. The assessment's own `pieces_to_destroy` has the current generation's, once it's closed.

| `recommendation.action` | When |
|-|-|
| `no_action` | Every holder is available, nobody's worst case is a quorum, and there's no reason to reissue |
| `inspect_seals` | Intact seals would clear a holder's former employer |
| `replace_custodian` | Its `plans_to_cancel`, `seals_to_inspect` and `replacements`, in order, would put things right |
| `reissue` | Its `reasons` are `quorum_seen`, `quorum_lost`, `no_spare_piece` or `no_safe_replacement` |
| `key_closed` | The key is closed. The recommendation's lists are empty |

An issue or a reissue is 409 `envelope_taken` if two of its pieces have exactly the same envelope number,
or if one has the present number of an undestroyed piece of that key. So a reissue that's sent twice is
refused. Resealing isn't checked. **A repeat without envelopes is only stopped by an `idempotency-key`
header,** and so is a repeat of a new key. A write that's sent again under the same one, within a day,
isn't done twice.

A reissue's proposal saves nothing. `threshold` and `pieces` default to the current generation's, and
`without` has the ids of people to leave out, separated by commas. `holders` are different available
people whom an issue would accept, and `largest_share` is the most pieces that one person or
organization would get. That's made smallest, and then the most holders of unleaked current pieces are
kept. Both are null if nobody fits. It's exact if no candidate has several employers, or there are at
most 16 candidates. **Beyond that the search has a limit,** so it can miss the best choice, or give null
though there is one. Whoever it does propose is still accepted.

The assessment and each key in `GET /keys` have `is_closed`, and the first `status` that applies:

| `status` | When |
|-|-|
| `compromised` | Some generation, judged alone, meets the test for `quorum_seen` |
| `closing` | It's closed, and some piece of any generation is held |
| `ended` | It's closed |
| `unusable` | `usable_generation` is null |
| `needs_action` | The recommendation isn't `no_action`, or an earlier generation has a held piece |
| `sound` | None of those |

**Only a new key cures a quorum that was really seen.** A reissue doesn't, and nor does destroying the
pieces. The test supposes that anyone has the lost pieces, so finding one with its seal intact can lift it.

Closing a key takes its exact name (409 `wrong_name`), and cancels its plans in every generation. After
that, closing it again, a reissue or its proposal, a plan, and planning or changing a ceremony are 409 `key_closed`, and
ceremonies have no proposal. Facts, changes of job and the minutes of planned ceremonies still count.

Merging an organization that was entered twice moves all of the duplicate's staff to the kept one, which
takes its place in their `employers` unless it's already there. Each of them gets one entry in their
history. **Every piece that the duplicate knew or could open then counts for the kept one,** in every
generation, so read the assessments afterward. The duplicate stays in the list with its name taken, and
giving it as an employer, in `seen` or in another merge is 409 `organization_merged`. Before that, an
unknown `:id` is 404, and an `into` that's unknown (`unknown_organization`) or the same is 400.

A merge is saved as one change, which may write 64 MiB (or else 413) and take about a second (or else
422). One that's refused changes nothing. The limit depends on the generations that it changes, and
hardly on the number of staff. With 10 employers for everyone, moving 999 people in 500 generations of
50 pieces takes 0.4 s. It's near the limit if each of those pieces has also been seen by 2 people, or
with 10 such generations that 1,000 people have seen, and refused with 5 people or 20 generations.

## What's proved, and what isn't

**The proofs are about what's on record.** An opening counts for the employers that the opener has when
it's entered, and minutes have the limits listed above. So if an opening is entered after a handover, a
loss, or a seal check that cleared a former employer, a key can be `sound` though someone may have seen a
quorum. Use `seen` to add any person or employer that was missed.

The proofs take the store's word for how its tables work. They say nothing of a call that panics, passes
a limit, or fails one of the checks that are made on every call. NOTES.md lists the limits, and says when
a change of jobs or a closing is too large to save.

Proved of every route, including any that's added later:
- Nothing erases who has held a piece or who knows it, undoes a leak or a destruction, alters a
  history entry or the minutes of a ceremony, or deletes a record.
- Whoever could have opened a piece still counts, and a lost piece stays lost, until the history
  records a check of that piece's seal. Minutes that name a former holder aren't one.
- After an `opened` fact or minutes, every organization that could open a piece still could or knows it,
  unless it's been merged away.
- No issue gives a person or an organization a quorum. Nor does a new plan or a change of holder
  leave the recipient or their employers with one, unless the history records it as an unplanned
  handover.
- No issue gives a piece the envelope number of another undestroyed piece of that key.
- A closed key stays closed, and never gets a new generation or a new plan.
- Nobody works for an organization that has been merged away, and a merge is never undone.
- A merge moves all of the duplicate's staff to the kept organization, and every piece that the
  duplicate knew or could open then counts for that one.

Proved of the function behind each of today's routes:
- An issue is accepted exactly when the key is open, there are enough pieces, their holders are
  available, no person or organization would get a quorum, there's room for another generation, and no
  envelope number is taken. It carries nothing over from an earlier generation, and a piece is known
  from the start only if it has no envelope.
- A plan is accepted exactly when the key is open, the piece is in hand, the recipient is available and
  isn't its holder, and neither they nor an employer would have a quorum of that generation, counting
  what they've seen, could open or are due to be given. Completing it is judged in the same way,
  and is also refused for `not_sealed`.
- Closing succeeds exactly when the key is open and its exact name is given, and closes no other key.
- A merge succeeds exactly when it names two different organizations that haven't been merged away.
  It changes no other organization, and nobody's name, availability or other jobs.
- A fact about known people is refused only if it contradicts the piece's record, names an organization
  that's been merged away, or is an opening that doesn't name today's holder when it has to, or that
  would clear a former employer.
- A fact shows a piece only to whoever opens it, sees it or is handed it open, and to their employers.
  A broken seal also shows it to all who had access, and leaks it. A loss leaks it if it was open.
- A fact or a handover changes only the piece that it names. Minutes change only the generation that
  they name, which has to supply the whole quorum.
- Minutes are accepted only if they name a holder or former holder for each piece that has changed
  hands. Each piece is then known to whoever opened it and their employers, and a broken seal leaks it.
- A broken seal is never ignored. A fact, a completed handover or minutes that report one are refused, or
  leave the piece leaked.
- A recommendation is about the current generation alone. It's `no_action` only if available people
  hold a quorum and nobody could have one, even with the lost and leaked pieces. It's `key_closed`
  exactly when the key is closed, and otherwise `reissue` whenever a quorum may have been seen or is no
  longer held.
- An assessment's `is_exposed`, `has_quorum_available`, `earlier_generations`, `usable_generation`,
  `pieces_to_destroy` and `status` are exact. So are the pieces in `blocked_handovers`, which covers only
  the current generation.
- Destroying every piece that's listed never takes away an open key's last available quorum.
- A key is never `sound` while anyone could have a quorum of any of its generations, even with the lost
  and leaked pieces.
- A ceremony's proposal has exactly a quorum of different pieces of the current generation, held by
  people who are available and not absent. Until there are minutes, there's one whenever that's
  possible and the key is open.
- Any holders that are proposed for a reissue are available and not in `without`, and `largest_share`
  is theirs. Finding them is only tested.

Proved of one step within a route. That the route saves or shows its result is only tested:
- Minutes that name a former holder do to the piece just what's listed under Routes, even if it's
  destroyed. That this step is given the request's `new_envelope` is only tested.
- A merge adds only the kept organization to those who know or could open a piece, and only where the
  duplicate is among them.
- Minutes never use a lost piece, and use a destroyed one only if they name someone who held it.
- For an open key, `quorum_seen`, `quorum_lost` and `no_spare_piece` are given exactly when they're true.
  `quorum_seen` supposes that everyone has seen the lost and leaked pieces.
- `no_safe_replacement` is never given if canceling the plans, inspecting the seals and making one safe
  handover would put things right. **It can be wrong if several handovers would.**
- A plan's and a proposal's `would_expose` have just the parties described above.
- `would_know_quorum` has just those who would know a quorum once the chosen pieces were opened.
  It doesn't suppose that they have the lost and leaked pieces too.

Checked on every call:
- A change of jobs reaches every piece that the person knows or holds. What it passes on is proved.
- Only a recorder changes the records.
- Closing a key leaves it no plan, in any generation.
- The holders proposed for a reissue are enough different people, and give nobody a quorum.
- No new name of a person or an organization matches another. Which spellings match is only tested
  (src/names.tests).
- The history says just what was done to people, pieces and ceremonies, and that a key was closed, with
  when and by whom. Each change's new entries are replayed on the old records, and have to give the new
  ones. That doesn't cover the note of a fact, a handover or a closing. A merge that changes no person or
  piece leaves no entry.
- A recommendation's cancellations, inspections and handovers are tried in order on a copy of the
  generation. None is refused, and they leave nobody with a possible quorum. There may be more handovers
  than are needed.

Only tested:
- That each route passes on the key, generation and piece in its path, that valid minutes are
  accepted, the error codes, and the rest of each reply, including the counts in `exposure`. For the
  routes about pieces, src/service.tests compares the running server with a separate model of two keys,
  which have up to seven pieces.
- That a recommendation lists the steps that were checked, and that steps are found when inspections
  or several handovers would do, or when there's an outsider for each piece. The search for several
  handovers has a limit. It can miss an answer with four custodians to replace and about 20 people to
  choose from, or with fewer to replace and more people.
- That plans are canceled only as a last resort, blocked ones first, and only if they're in the way
  (src/model.tests).
- That a ceremony's proposal completes nobody's quorum, and doesn't lead to `quorum_seen`, if other
  attendees could avoid that (src/attendance.tests). If more than 12 pieces can come, it can miss such a
  choice.
- That it leaves out the pieces that are to be handed over if it can, and that the recommendation can then
  still be followed after the ceremony (src/service.tests).
- That a reissue's proposal is the best, and is null only if nobody fits. src/holders.tests compares it
  with every subset of up to 16 candidates, and with a count for 1,000 who have one employer each.
- The order of someone's employers after a merge, that just the duplicate's staff get an entry, and
  that a merge is saved whole or not at all if the server crashes.
- That a closed key refuses to plan or change a ceremony, and that its recommendation's lists are empty.
- Which replacement is preferred, which src/model.tests checks against every other candidate.
- Which attendee is preferred; the order of refusals; roles and accounts; and crashes, races and very
  large data (test/largest.stet), though not every limit at once.
