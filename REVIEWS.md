# Reviews

## 2027-01-09, at 7a67262

Three bugs, all in the advice. None loses data or calls an exposed key `sound`, but the first four
gaps below do the latter. People are available and have no employer, and pieces are sealed, unless it
says otherwise.

### Bugs, worst first

**1. A reissue is advised where four handovers would do.**
- Input: add RIA, Bank and Court with 7 staff each, and after them Ott. Five other people hold a 2-of-5
  key. Record piece 1 as `seen` by Ott, and make the holders of pieces 1 to 4 unavailable. Get the
  assessment.
- Right: `replace_custodian`, with piece 1 to Ott and one piece to each organization. I made those
  handovers: all were accepted with no warning, and the key was then `sound`. NOTES.md allows a miss
  only with more than a handful to replace.
- Got: `reissue`, for `no_safe_replacement`. It finds the handovers if Ott was added first, or if one of
  Court's staff is made *unavailable*, so one more suitable person makes the advice worse. It also
  misses with three to replace, given two organizations of 35, and with five, given four of 3.

**2. A custodian is replaced who needn't be.**
- Input: Mari (RIA), Liis and Jaan (Bank) hold a 2-of-3 key, in that order. There are also Kati and Ott.
  Give Liis jobs at both RIA and Bank, and get the assessment.
- Right: one handover, of Liis's piece to Kati or Ott. I handed it to Ott, and the key was `sound`.
  NOTES.md says that only pieces that have to move are moved.
- Got: piece 1 from Mari to Kati for `too_many_pieces`, and then piece 2 from Liis back to Mari.

**3. A ceremony's proposal has two people from one organization when it could have none.**
- Input: Liis (RIA and Bank), Mari (RIA), Jaan (Bank), Kati and Ott hold a 3-of-5 key, in that order.
  Plan a ceremony with Ott `absent`.
- Right: Mari, Jaan and Kati, who share no employer. NOTES.md says that a proposal spreads the attendees
  over organizations, and it's what's proposed if Liis has piece 4.
- Got: Liis, Mari and Kati, so RIA learns two pieces. After that ceremony, losing Ott's piece made the
  key `compromised`. After the other it was only `needs_action`.

### Known gaps, for the owner to decide

README.md or NOTES.md names each of these, and I saw each happen. The first four end in a `sound` key
that shouldn't be, with no warning in any reply.

1. **Minutes entered after the opener changed jobs clear the old employer.** Mari (RIA) opens piece 1 of
   a 2-of-3 key and reseals it, moves to Bank, and then the minutes are entered. RIA drops out of
   `could_open` and isn't in `known_to`. A handover of piece 3 to Liis (RIA), which was refused before the
   minutes, is now accepted. That's against rule 1. The routes' warning about a former employer is
   given only for minutes that name a *former* holder.
2. **Late minutes miss whoever held the piece in between.** Mari leaves piece 1 of a 2-of-3 key open, it
   goes to Ott and back, and then the minutes name Mari. Ott doesn't count, and may be handed piece 3.
3. **Late minutes miss a loss in between.** A ceremony leaves pieces 1 and 2 of a 2-of-4 key open, and
   piece 1 is lost and found. Entered in that order the key is `compromised`, but with the minutes last
   it's `sound`. Minutes are refused while the piece is lost, which pushes a recorder to that order.
4. **A broken seal is ignored if the piece is open on record,** as when nobody entered its resealing.
   Minutes with `seal_intact: false` for today's holder are 200, and the piece isn't leaked.
5. **One mistake can make a key `compromised` for good.** After a wrong `seen` of a quorum, it stays so
   even once it's reissued and the old pieces are destroyed, though NOTES.md says that the entry "counts
   until the next generation". A merge of the wrong two organizations does the same. Unlike closing a
   key it asks for no confirmation, and its reply doesn't say that a key was affected.
6. **A merge that changes no person or piece is in no history,** so nothing shows who made it. A
   person's entry for a merge looks like any change of job.
7. **`blocked_handovers` leaves out old generations.** A plan there whose recipient has become
   unavailable isn't listed, and completing it is 409.
8. **The other two searches miss answers at large sizes.** With three employers each, a reissue's
   proposal was null though holders existed in 2 of 5 tries for 15 pieces among 115 people, and never
   for 10 among 70. With two each, a ceremony's proposal missed a safe choice in 6 of 8 tries for 10 of
   40 pieces, and never for 7 of 28. Its `would_expose` did warn.
9. **Limits.** After 500 generations no key can be reissued. With 20 generations of 50 pieces seen by
   1,000 people, a change of job and a merge were both 413, and the old employers stayed.

### What else I tried, and found right

- About 7,000 random histories of 40 steps against a separate model, with up to 6 pieces and 9 people:
  every kind of fact, plans, late minutes, changes of job, chains of merges, reissues and closing. I
  followed 7,800 recommendations, and compared `no_safe_replacement`, the safety of ceremony proposals and
  the reissue proposals with an exhaustive search.
- Strangers, auditors and a disabled account. Two admins disabling each other, opposite merges at once, a
  merge against a new job, two plans at once, and a repeated request.
- Killing the server, also during a merge, and a second server on the same data. A journal that's cut
  short is refused after a clean stop. After a kill, the store logs it and starts with what's left.
- Unknown, repeated and null fields, extreme numbers and dates, look-alike names, and long histories in
  pages.
- 1,000 people with 10 employers each, 499 generations of 50 pieces, and 60 that 960 people had seen. No
  request that I timed took a second.

## 2027-01-09, second review, at 56b2783

Four more bugs, all in the advice, and each seen in the built server. None loses data or calls an exposed
key `sound`. The code hasn't changed since the review above, so its findings still stand. People are added
in the order given, are available and have no employer, and pieces are sealed, unless it says otherwise.

### Bugs, worst first

**1. Following a ceremony's proposal leads to a reissue that other attendees would avoid.**
- Input: Liis, Mari (RIA), Jaan (Bank), Kati and Anu hold a 2-of-5 key, in that order. There's also Ott.
  Give Liis jobs at RIA and Bank. The advice is to hand her piece to Ott, so plan that. Plan a ceremony,
  and enter minutes for the proposed pieces, with intact seals and new envelopes.
- Right: propose Kati and Anu. After their ceremony I completed the handover, and the key was `sound`.
  README.md says that a proposal "leads to no reissue, if other attendees could avoid that".
- Got: Liis and Kati, with `would_know_quorum` and `would_expose` empty. After the minutes the advice was
  `reissue`, for `no_safe_replacement`, and it still was once the handover was completed.
- It happens with one employer each, too. Mari (RIA), Liis, Kati and Anu hold a 2-of-4 key, Ott has seen
  piece 1, and Liis joins RIA. It proposes Mari and Kati, which ends in `reissue`. Kati and Anu don't.

**2. A custodian is recommended for a second piece, over someone who has none.**
- Input: Mari (RIA), Jaan (Bank), Kati (Court) and Anu (Uni) hold a 3-of-4 key. There's also Liis (RIA).
  Make Anu unavailable, and get the assessment.
- Right: piece 4 to Liis. NOTES.md says "whoever is left furthest from a quorum". RIA has two pieces either
  way, but Liis would have one and Mari two. With Liis, a ceremony could still be held without Mari.
- Got: piece 4 to Mari. After that handover, a ceremony with Mari `absent` had no proposal, and making her
  unavailable made the key `unusable`.
- It also favors the holder of a tampered piece. Mari, Jaan, Kati, Liis and Anu hold a 3-of-5 key, and
  there's also Ott. Jaan's seal is found broken, and Anu becomes unavailable. It recommends Jaan for her
  piece, and not Ott. It does the same if Jaan has lost his piece.

**3. A planned handover that would put everything right is passed over for another.**
- Input: Mari (RIA), Liis and Jaan hold a 2-of-3 key. There are also Kati and Ott. Liis joins RIA. Plan
  her piece for Ott, which is accepted, and get the assessment.
- Right: piece 2 from Liis to Ott. I completed that plan alone, and the key was `sound`. NOTES.md prefers a
  safe plan's recipient, and moves only pieces that have to move.
- Got: piece 1 from Mari to Kati, with the plan neither blocked nor listed to cancel. A team that follows
  both replaces two custodians where one would do.

**4. Once a key is `compromised`, a ceremony's proposal exposes a second party that it needn't.**
- Input: Mari (RIA), Jaan, Kati, Liis, Anu and Peeter hold a 3-of-6 key. There's also Ott. Piece 6 is
  lost, RIA has seen piece 5, and Ott has seen pieces 4 and 5. Plan a ceremony.
- Right: Jaan, Kati and Liis, which exposes nobody new, and is what's proposed if Ott has seen nothing.
  NOTES.md says that a proposal avoids completing anyone's quorum, "if possible even with the lost and
  leaked pieces".
- Got: Mari, Jaan and Kati, so RIA knows two pieces and may have the lost one. `would_expose` did name RIA.

### More gaps, for the owner to decide

I saw each of these happen.

1. **A reissue that's sent twice lists the real pieces to destroy.** It makes generations 2 and 3, with the
   same holders and envelope numbers. The assessment then lists all of generations 1 and 2 to destroy, and
   the envelopes of 2 are the only new ones that exist. An `idempotency-key` header prevents it, but
   README.md doesn't mention that. Two pieces of one generation can also share an envelope number.
2. **A reissue is advised where moving a piece that needn't move would avoid it,** even with five people.
   Mari (RIA and Bank), Jaan and Kati hold a 2-of-3 key, there are also Liis (RIA) and Peeter (Bank), and
   Jaan becomes unavailable. It's `no_safe_replacement`, but piece 1 to Liis and then piece 2 to Peeter
   made the key `sound`.
3. **Look-alike punctuation makes a second person, and people can't be merged.** "Mari-Liis" was accepted
   again with a non-breaking hyphen (U+2011). The two were then given a quorum of a 2-of-3 key, which
   stayed `sound`. A curly apostrophe also makes a different name.
4. **Late minutes overwrite a newer envelope.** Mari hands her piece to Ott, who opens it and seals it in
   E-10. Minutes that then name Mari put it on record as in her E-9, or as open if they give no envelope.
   While it's open on record, a broken seal is ignored (gap 4 above).
5. **A stale `PUT /people/:id` ends a job without a warning,** since every field has to be sent. One
   recorder adds Mari's job at RIA, and another then sends her old record. Once her seal is inspected, a
   plan that gives RIA a quorum is accepted.

### What else I tried, and found right

- Upgrades from four earlier versions (e213934, e5f63df, f6159db and 6fd320c), three times each, with 600
  random requests before and 1,500 after. People, pieces, exposure, ceremonies and histories read the same,
  sessions lasted, nothing answered 5xx, and look-alike organizations that were already saved could be merged.
- Misspelled fields in facts, a repeated `without`, ids and cursors from another key, and paging through
  450 ceremonies and 300 entries that each name 1,000 people.
- Accounts whose names differ in case, a changed password, logging out, and restarting with `ADMIN_NAME`
  set to a disabled admin or to an auditor. Neither gained anything.
- Reissue proposals for 50 pieces among up to 998 people with 10 employers each took under a second. With
  150 generations that 930 people had seen, an assessment took 2.2 s, and adding a person 0.3 s.

### Found afterward by the gate, and fixed

An assessment took 7 to 9 s with the last data in test/largest.stet, where nobody can take one piece and
there are plans to try canceling. That ran into the script's 10 s timeout. It now takes 0.8 s, and 3,113
random keys got the same assessments before and after. All the bugs above are still open.
