// Chooses who gets the pieces of a new generation.
import ./generation { Threshold }
import ./parties { Custodian, OrganizationId, Party, PersonId }

// `largest_share` is the most pieces that one person or organization would get.
pub data Choice { holders: List<Custodian>, largest_share: Int }

pub spec fn share_of(holders: [Custodian], party: Party) -> Int {
  holders.count(it => it.includes(party))
}

// Returns `count` of the people, with the largest share as small as it can be, and then with as
// many of the `preferred` as it can. Returns none if it finds no way to keep everyone short of a
// quorum.
pub fn choose(
  threshold: Threshold,
  count: Size,
  people: [Custodian],
  preferred: Set<PersonId>,
) -> Choice? {
  require count > 0
  claim if result is some(Choice { holders, largest_share }) {
    holders.size == count
      and Set.of(holders.map(it => it.id)).size == count
      and holders.all(it => people.has(it))
      and largest_share < threshold
      and (every party: Party { share_of(holders, party) <= largest_share })
      and any party: Party { share_of(holders, party) == largest_share }
  }

  candidates = to_candidates(people, preferred)
  for share in 1..threshold {
    holders = (search(candidates, count, share) else continue).map(at => people[at])
    largest_share = largest_share_of(holders)
    if holders.size != count
        or Set.of(holders.map(it => it.id)).size != count
        or largest_share > share {
      panic("the search takes enough different people, and keeps to the share")
    }

    return Choice { holders, largest_share }
  }

  none
}

fn largest_share_of(holders: [Custodian]) -> Int {
  claim every party: Party { share_of(holders, party) <= result }
  claim any party: Party { share_of(holders, party) == result }

  parties = holders.flat_map(it => it.parties())
  prove every party: Party { parties.has(party) or share_of(holders, party) == 0 }
  most =
    parties.max_by(party => holders.count(it => it.includes(party))) else panic("there's a holder")
  holders.count(it => it.includes(most))
}

// Employers are numbered here, and the one with the most candidates comes first. `crowding` adds up
// how many candidates each of them has.
data Candidate { employers: List<Size>, crowding: Int, is_preferred: Bool }

fn to_candidates(people: [Custodian], preferred: Set<PersonId>) -> List<Candidate> {
  var numbers = Map<OrganizationId, Size>(), staff = List<Int>()
  for id in people.flat_map(it => it.employers) {
    if not numbers.has(id) {
      numbers[id] = staff.size
      staff.push(0)
    }

    staff[numbers[id]] += 1
  }

  people.map(person => {
    employers = person.employers.map(id => numbers[id]).sorted_by(it => (-staff[it], it))
    Candidate {
      employers,
      crowding: employers.sum(it => staff[it]),
      is_preferred: preferred.has(person.id),
    }
  })
}

// People with several employers make this a packing problem, so the search needs a limit. Each look
// at a candidate uses up one unit, and trying every subset of 16 takes under 2^17.
const max_work = 1_000_000

// Candidates are named by their positions.
data Search {
  candidates: [Candidate],
  needed: Size,
  room: List<Int>,  // How many more pieces each employer may be given.
  work_left: Int = max_work,
  chosen: List<Size> = [],
  best: List<Size>? = none,
  best_score: Int = -1,  // How many of `best` are preferred.
}

// Returns the positions of `needed` candidates, of whom no employer has more than `share`.
fn search(candidates: [Candidate], needed: Size, share: Int) -> List<Size>? {
  employer_count = (candidates.flat_map(it => it.employers).max() else -1) + 1
  var state = Search { candidates, needed, room: List.filled(employer_count, share) }
  least_crowded_first =
    List.filled_by(candidates.size, at => Size(at)).sorted_by(at => candidates[at].crowding)

  // If nobody has several employers, the first choice that this comes to is the best.
  state.extend(least_crowded_first.sorted_by(at => not candidates[at].is_preferred))

  // Otherwise, a preferred person may have been in everyone's way.
  if state.work_left < 0 {
    state.work_left = max_work
    state.extend(least_crowded_first)
  }

  state.best.map(best => best.sorted())
}

// Tries each way of making up the numbers from `open`, each of whom there's room for.
// allow(deep-input): it goes one level deeper for each piece, and there are at most 50.
fn Search.extend(edit self, open: [Size]) {
  claim terminates

  score = @chosen.count(at => @candidates[at].is_preferred)
  missing = @needed - @chosen.size
  if missing == 0 {
    if score > @best_score {
      @best = @chosen
      @best_score = score
    }

    return
  }

  for skipped, next in open {
    rest = open[skipped..]
    @work_left -= rest.size
    if @work_left < 0 or @most_that_fit(rest) < missing { return }
    preferred = rest.filter(at => @candidates[at].is_preferred)
    if score + min(@most_that_fit(preferred), missing) <= @best_score { return }

    @chosen.push(next)
    for employer in @candidates[next].employers { @room[employer] -= 1 }
    @extend(rest[1..].filter(at => @candidates[at].employers.all(it => @room[it] > 0)))
    for employer in @candidates[next].employers { @room[employer] += 1 }
    _ = @chosen.pop()
  }
}

// No more of these can be added. It counts each against just their first employer, so it's exact if
// nobody has several.
fn Search.most_that_fit(self, open: [Size]) -> Int {
  var asked = Map<Size, Int>(), left_out = 0
  for at in open {
    employer = @candidates[at].employers.first() else continue
    asked.increment(employer)
    if asked[employer] > @room[employer] { left_out += 1 }
  }

  open.size - left_out
}
