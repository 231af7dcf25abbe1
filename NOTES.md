# Notes

## Open questions
None.

## Rules that must always hold
1. Once someone has seen a piece, it counts as known to them for its whole generation, and to
   every organization that employs them then or later.
2. Pieces from different generations never add up to a quorum.
3. No planned handover, and no issue of pieces, gives one organization or person enough pieces to
   act alone.
4. We're never told that all is well with the current pieces while too few are available, or while
   someone could have seen enough of them.
5. The people proposed for a ceremony can come, and hold enough pieces to use the key.
6. The record of who has held what is never rewritten, and only our recorders add to it. The history
   says just what was done, when and by whom.
7. A destroyed piece stays destroyed. A lost one stays lost, and whoever could have opened one still
   counts, until its seal is checked.
8. An opening always counts against the person named as making it, whatever was entered before it.
9. Following a recommendation's cancellations, inspections and handovers, in order, is never refused,
   and leaves nobody with a possible quorum.
10. Destroying every piece that's listed for it never takes away an open key's last available quorum.
11. A key is never `sound` while anyone could have a quorum of any of its generations.
12. A closed key stays closed, and never gets new pieces or a planned handover.
13. Nobody ever works for an organization that has been merged away, and a merge is never undone.
14. A merge moves all of the duplicate's staff, or is refused and changes nothing.
15. Whatever a duplicate knew or could open counts for the organization that it's merged into, even if
    that makes a key `compromised` for good.
16. No issue gives a piece the envelope number of another undestroyed piece of that key.
17. Recording an opening never stops a piece from counting against an organization, unless it's merged
    away.
18. A broken seal is never ignored: the piece ends up leaked, or the entry is refused.

## Other rules
- An organization knows whatever any of its people knew while they worked there. Someone who changes
  jobs takes their knowledge along, and the old employer keeps it too.
- Related organizations are counted apart. List a parent company as a second employer.
- A merge is a fact, so it isn't refused for giving the kept organization a quorum or blocking a plan.
  It reaches old generations and closed keys too.
- A merge erases nothing. The duplicate stays in `known_to`, and in `could_open` until the seal is next
  checked, so it's still in `exposure`. Its counts are never above the kept organization's.
- A key's history gets one `organization_merged` for each generation that a merge changes, and no
  `employers_changed`.
- `organization_merged` comes after every other refusal, including `name_taken`.
- A sealed piece isn't known to anyone, but its holder could open it. So it counts towards "enough
  pieces to act alone" for the holder and their employers, and for an employer that they've left,
  until the seal is seen intact at an inspection, a handover or a destruction.
- Only a planned handover is refused for being unsafe. Facts are recorded however bad they are, and the
  assessment then says what to do.
- A wrong entry can't be taken back. If someone was wrongly recorded as having seen a piece, it counts
  until the next generation.
- A quorum of an old generation's pieces still opens the key, and a reissue can't cure that. So old
  generations are still tracked, and the assessment lists them apart. Its recommendation is only about
  the current one, but the key's `status` is about them all.
- While a key is open, an old generation's pieces are listed to destroy only if a later one has a
  quorum available. Destroying a piece that isn't listed is still recorded.
- `envelope_taken` comes after every other refusal, including the limit on generations. A lost piece's
  number is taken, and the one that an opened piece used to have isn't. Repeated numbers that are already
  saved stay as they are.
- A piece that's issued without an envelope, or handed over open, is known to whoever gets it.
- A seal that's found broken means tampering. The piece is then open, known to all who had access to
  it, and leaked, so that anyone might know it. If the holder broke the seal, record `opened` instead.
- The assessment assumes that anyone might have a lost or leaked piece. The refusal of a handover
  doesn't, since one loss could then stop every handover. The reply to a plan warns of that instead.
- An open piece that's lost is leaked for good. A sealed one is cleared if it's found intact.
- Any fact with a seal check finds a lost piece, and so does `opened`. If the opening came before the
  loss, record `seen` instead. A planned handover can't use a lost piece, and nor can minutes, even of a
  ceremony from before the loss.
- A destroyed piece takes no more facts, except `seen`. Minutes may use it if they name a `holder` who
  held it. That's a former holder's opening, even if they were its last, so if they left it open it
  counts for everyone who has held it since they first did.
- Minutes that name today's holder are taken to be of today, even if the piece has been away and come
  back. Whoever held it open in between isn't counted until that's recorded as `seen`.
- Late minutes that leave a piece open don't leak it for having been lost and found since.
- `seen` counts for a person's present employers. List any that they've left since in `organizations`,
  and for one that's been merged away, the one that was kept.
- A piece has one planned handover at most. A new plan replaces it, and a loss, a destruction or an
  unplanned handover cancels it. It's checked again when it's completed, and until then the
  assessment lists it in `blocked_handovers` if that check would fail.
- A piece that's due to leave an organization still counts against it. A plan counts against other
  handovers until it's canceled, even if it's blocked.
- Someone who isn't available can't be issued a piece or be the recipient of a planned handover, and
  a replacement is recommended for them. For one missed date, use a ceremony's `absent`.
- `no_spare_piece` means that pieces have gone and exactly a quorum is left.
- The recommended replacement is whoever the handover is planned for, if that's safe, and otherwise
  whoever is left furthest from a quorum. Among those equally far, it's whoever holds the fewest pieces
  of that generation at that step, and a lost or destroyed piece counts for its last holder. They have to
  stay short of a quorum even with the lost and leaked pieces. With several to replace, other recipients
  and orders are tried before a reissue is recommended. That search has a limit, so with more than a
  handful it can miss an arrangement that works. It moves only pieces that have to move. Adding a
  suitable person may lift `no_safe_replacement`.
- Canceling plans is recommended only if no repairs are found with them. Blocked plans go first, and
  plans for pieces that have to move go after others of their kind. `plans_to_cancel` has just those
  that would leave a recommended recipient or an employer with a quorum, adding the lost and leaked
  pieces. So it can list one that wouldn't get the handover refused.
- Among the pieces that it may choose (see README.md), a proposal avoids completing anyone's quorum, if
  possible even with the lost and leaked pieces. It then spreads the attendees over organizations, and
  then prefers pieces that their holders already know. If more than 12 pieces can come, it may miss a
  safe choice. It uses today's holders and the current generation, whatever the ceremony's date. It's
  null if no quorum can come, once there are minutes, or once the key is closed.
- The holders proposed for a reissue make the largest share smallest, and then keep the most people who
  have an unleaked current piece in hand. What anyone has seen of old pieces doesn't count against
  them, so leave such a person out with `without`. An empty `without` leaves out nobody. Holders are
  proposed even at the limit of 500 generations.
- Closing a key enters each plan in the history as canceled, and then the closing with its note.
- `key_closed` comes after a 404 and after a 400 for a malformed request, and before every other
  refusal. A closed key has no plans, so completing or canceling one is `not_planned`.
- Minutes need a quorum from one generation, which may be an old one. Record fewer pieces as `opened`.
- `holder_needed` and `not_holder` come after every other refusal but the next two. A `holder` that's
  nobody's id is `not_holder` too.
- `former_employer` and `not_sealed` come last, and minutes get the one for the first piece that they list.
  `former_employer` names one organization at a time, in its message and as `party`.
- The history has the time of recording. Put an earlier date in the note. It has nothing about
  accounts, a key's name or who added an organization. A merge is only in the histories of the people
  and keys that it changes.
- A new name of a person, or of an organization, is `name_taken` if it matches another, whatever their
  case, with any run of white space as one space, and ignoring control characters and those that Unicode
  calls default-ignorable. A name with nothing else in it is 400. Names are kept as typed.
- Look-alikes that are already saved stay apart. A person can always be updated under exactly the name
  that's saved for them. A translation, or a letter from another alphabet, makes a different name.
- Nothing is ever deleted.
- An admin can disable any account but their own.
- The limits are 1,000 people, 1,000 organizations, 10 employers each, 2 to 50 pieces in a generation,
  500 generations over all keys, 200 characters in a name and 2,000 in a note.
  After 500 generations no key can be reissued.
- A change of jobs rewrites every generation that the person has touched, all at once. So it's refused
  with 413 or 422 if those are very large, and their old employers stay on record. That happens with 20
  generations of 50 pieces seen by 1,000 people, or 500 of 50 seen by 5, if everyone has 10 employers.
- Closing a key rewrites every generation that has a plan, so it can be refused in the same way, or
  with 422 if there are tens of thousands of plans. Cancel some of them first.
- An address has room for about 950 ids in `without`. A longer one is 414.
