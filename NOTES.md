# Notes

[README.md](README.md) explains the terms, the routes and the limits. There are no open questions.

## Rules that must always hold
1. Once someone has seen a piece, it counts as known to them for its whole generation, and to every
   organization that employs them then or later. An opening always counts against the person named as
   making it, whatever was entered before it. Recording one never stops the piece from counting against an
   organization, unless that's merged away.
2. Pieces from different generations never add up to a quorum.
3. No planned handover, and no issue of pieces, gives one organization or person enough pieces to act alone.
4. We're never told that all is well with the current pieces while too few are available, or while someone
   could have seen enough of them. A key is never `sound` while anyone could have a quorum of any of its
   generations.
5. The people proposed for a ceremony can come, and hold enough pieces to use the key.
6. Nothing is ever deleted. The record of who has held what is never rewritten, and only our recorders add
   to it. The history says just what was done, when and by whom.
7. A destroyed piece stays destroyed. A lost one stays lost, and whoever could have opened one still
   counts, until its seal is checked. A broken seal is never ignored: the piece ends up leaked, or the entry
   is refused.
8. Following a recommendation's cancellations, inspections and handovers, in order, is never refused, and
   leaves nobody with a possible quorum.
9. Destroying every piece that's listed for it never takes away an open key's last available quorum.
10. A closed key stays closed, and never gets new pieces or a planned handover.
11. A merge moves all of the duplicate's staff, or is refused and changes nothing. It's never undone, and
    nobody works for the duplicate again. Whatever the duplicate knew or could open counts for the kept
    organization, even if that makes a key `compromised` for good.
12. No issue gives a piece the envelope number of another undestroyed piece of that key.

## Other rules

### Names and organizations
- A new name of a person, or of an organization, is `name_taken` if it matches another, whatever their
  case, with any run of white space as one space, and ignoring control characters and those that Unicode
  calls default-ignorable. A name with nothing else in it is 400. Names are kept as typed, and a person can
  always be updated under exactly the name that's saved for them.
- Related organizations are counted apart. List a parent company as a second employer.
- A merge is a fact, so it isn't refused for giving the kept organization a quorum or blocking a plan, and
  it reaches closed keys too. The duplicate stays in `known_to`, and in `could_open` until the seal is next
  checked. So it's still in `exposure`, but its counts are never above the kept organization's.

### Pieces and plans
- `seen` counts for a person's present employers. List any that they've left since in `organizations`, and
  for one that's been merged away, the one that was kept.
- A lost piece's envelope number is taken, and the one that an opened piece used to have isn't.
- A piece that's due to leave an organization still counts against it. A plan counts against other
  handovers until it's canceled, even if it's blocked.

### Whom the service prefers
- A recommended recipient and their employers have to stay short of a quorum, even with the lost and leaked
  pieces. Among those who do, it's whoever the handover is planned for, then whoever is left furthest from
  a quorum, and then whoever holds the fewest pieces of that generation at that step. A lost or destroyed
  piece counts for its last holder. With several to replace, other recipients and orders are tried before
  a reissue is recommended.
- Canceling plans is recommended only if no repairs are found with them. Blocked plans go first, and plans
  for pieces that have to move go after others of their kind. `plans_to_cancel` has just those that would
  leave a recommended recipient or an employer with a quorum, adding the lost and leaked pieces. So it can
  list one that wouldn't get the handover refused.
- Among the pieces that it may choose, a ceremony's proposal tries first to complete nobody's quorum, if
  possible even with the lost and leaked pieces. It then tries to spread the attendees over organizations,
  and then prefers pieces that their holders already know.
- A reissue's proposal doesn't count what anyone has seen of old pieces against them, so leave such a person
  out with `without`. An empty `without` leaves out nobody. Holders are proposed even at the limit on
  generations.

### The history
- An entry has the time of recording, so put an earlier date in its note. The history has nothing about
  accounts, a key's name or who added an organization.
- A merge is only in the histories of the people and keys that it changes. Each of the duplicate's staff
  gets one entry. A key gets one `organization_merged` for each generation that changes, and no
  `employers_changed`.
- Closing a key enters each plan as canceled, and then the closing with its note.

### Which refusal is given
- `key_closed` comes after a 404 and after a 400 for a malformed request, and before every other refusal.
  These come after every other refusal of their request: `organization_merged`, even after `name_taken`;
  `envelope_taken`, even after the limit on generations; and `holder_needed` or `not_holder`, followed only
  by `former_employer` or `not_sealed`. Of those last two, minutes get the one for the first listed piece
  that has either.
- A merge's unknown `:id` is 404. After that, an `into` that's unknown (`unknown_organization`) or the same
  is 400.
- A `holder` that's nobody's id is `not_holder`. Completing or canceling a plan of a closed key is
  `not_planned`, since it has none.
