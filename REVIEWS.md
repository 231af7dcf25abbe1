# Reviews

## 2027-01-09, at 7a67262

Three bugs, all in the advice. None loses data or calls an exposed key `sound`, but the first four
gaps below do the latter. People are available and have no employer, and pieces are sealed, unless it
says otherwise.

### Bugs, worst first

**1. A reissue is advised where four handovers would do.**
- Input: add RIA, Bank and Court with 7 staff each, and after them Ott. Five other people hold a 2-of-5
  key. Record piece 1 as `seen` by Ott, and make the holders of pieces 1 to 4 unavailable. Get the
  assessment.
- Right: `replace_custodian`, with piece 1 to Ott and one piece to each organization. I made those
  handovers: all were accepted with no warning, and the key was then `sound`. NOTES.md allows a miss
  only with more than a handful to replace.
- Got: `reissue`, for `no_safe_replacement`. It finds the handovers if Ott was added first, or if one of
  Court's staff is made *unavailable*, so one more suitable person makes the advice worse. It also
  misses with three to replace, given two organizations of 35, and with five, given four of 3.

**2. A custodian is replaced who needn't be.**
- Input: Mari (RIA), Liis and Jaan (Bank) hold a 2-of-3 key, in that order. There are also Kati and Ott.
  Give Liis jobs at both RIA and Bank, and get the assessment.
- Right: one handover, of Liis's piece to Kati or Ott. I handed it to Ott, and the key was `sound`.
  NOTES.md says that only pieces that have to move are moved.
- Got: piece 1 from Mari to Kati for `too_many_pieces`, and then piece 2 from Liis back to Mari.

**3. A ceremony's proposal has two people from one organization when it could have none.**
- Input: Liis (RIA and Bank), Mari (RIA), Jaan (Bank), Kati and Ott hold a 3-of-5 key, in that order.
  Plan a ceremony with Ott `absent`.
- Right: Mari, Jaan and Kati, who share no employer. NOTES.md says that a proposal spreads the attendees
  over organizations, and it's what's proposed if Liis has piece 4.
- Got: Liis, Mari and Kati, so RIA learns two pieces. After that ceremony, losing Ott's piece made the
  key `compromised`. After the other it was only `needs_action`.

### Known gaps, for the owner to decide

README.md or NOTES.md names each of these, and I saw each happen. The first four end in a `sound` key
that shouldn't be, with no warning in any reply.

1. **Minutes entered after the opener changed jobs clear the old employer.** Mari (RIA) opens piece 1 of
   a 2-of-3 key and reseals it, moves to Bank, and then the minutes are entered. RIA drops out of
   `could_open` and isn't in `known_to`. A handover of piece 3 to Liis (RIA), which was refused before the
   minutes, is now accepted. That's against rule 1. The routes' warning about a former employer is
   given only for minutes that name a *former* holder.
2. **Late minutes miss whoever held the piece in between.** Mari leaves piece 1 of a 2-of-3 key open, it
   goes to Ott and back, and then the minutes name Mari. Ott doesn't count, and may be handed piece 3.
3. **Late minutes miss a loss in between.** A ceremony leaves pieces 1 and 2 of a 2-of-4 key open, and
   piece 1 is lost and found. Entered in that order the key is `compromised`, but with the minutes last
   it's `sound`. Minutes are refused while the piece is lost, which pushes a recorder to that order.
4. **A broken seal is ignored if the piece is open on record,** as when nobody entered its resealing.
   Minutes with `seal_intact: false` for today's holder are 200, and the piece isn't leaked.
5. **One mistake can make a key `compromised` for good.** After a wrong `seen` of a quorum, it stays so
   even once it's reissued and the old pieces are destroyed, though NOTES.md says that the entry "counts
   until the next generation". A merge of the wrong two organizations does the same. Unlike closing a
   key it asks for no confirmation, and its reply doesn't say that a key was affected.
6. **A merge that changes no person or piece is in no history,** so nothing shows who made it. A
   person's entry for a merge looks like any change of job.
7. **`blocked_handovers` leaves out old generations.** A plan there whose recipient has become
   unavailable isn't listed, and completing it is 409.
8. **The other two searches miss answers at large sizes.** With three employers each, a reissue's
   proposal was null though holders existed in 2 of 5 tries for 15 pieces among 115 people, and never
   for 10 among 70. With two each, a ceremony's proposal missed a safe choice in 6 of 8 tries for 10 of
   40 pieces, and never for 7 of 28. Its `would_expose` did warn.
9. **Limits.** After 500 generations no key can be reissued. With 20 generations of 50 pieces seen by
   1,000 people, a change of job and a merge were both 413, and the old employers stayed.

### What else I tried, and found right

- About 7,000 random histories of 40 steps against a separate model, with up to 6 pieces and 9 people:
  every kind of fact, plans, late minutes, changes of job, chains of merges, reissues and closing. I
  followed 7,800 recommendations, and compared `no_safe_replacement`, the safety of ceremony proposals and
  the reissue proposals with an exhaustive search.
- Strangers, auditors and a disabled account. Two admins disabling each other, opposite merges at once, a
  merge against a new job, two plans at once, and a repeated request.
- Killing the server, also during a merge, and a second server on the same data. A journal that's cut
  short is refused after a clean stop. After a kill, the store logs it and starts with what's left.
- Unknown, repeated and null fields, extreme numbers and dates, look-alike names, and long histories in
  pages.
- 1,000 people with 10 employers each, 499 generations of 50 pieces, and 60 that 960 people had seen. No
  request that I timed took a second.
