import random
import ./generation { Allotment, Generation, custodian }

// Describes the choice among these people. A name that starts with a capital is preferred.
fn choice(threshold: Threshold, count: Size, names: Str) -> Text {
  people = names.words().map(name => custodian(name))
  preferred = Set.of(people.map(it => it.id).filter(id => id != id.lower_ascii()))
  chosen = choose(threshold, count, people, preferred) else return "nobody"
  "{chosen.holders.map(it => it.id).join(" ")}: {chosen.largest_share}"
}

test "a smaller share comes before keeping a holder" {
  expect choice(3, 3, "Mari@ria Liis@ria Kati ott") == "Mari Kati ott: 1"
  expect choice(3, 3, "Mari@ria Liis@ria Kati ott@ria") == "Mari Liis Kati: 2"
  expect choice(2, 3, "Mari@ria Liis@ria Kati ott@ria") == "nobody"
}

test "a holder with two employers gives way to two people" {
  expect choice(2, 3, "Mari@ria@bank Kati liis@ria jaan@bank") == "Kati liis jaan: 1"
}

test "nobody gets two pieces, even if that would be short of a quorum" {
  expect choice(3, 3, each("", "Mari kati")) == "nobody"
}

// The largest share, and how many of the holders aren't preferred. Less is better.
fn cost(holders: [Custodian], preferred: Set<PersonId>) -> (Int, Int) {
  employers = holders.flat_map(it => it.employers)
  most = employers.map(id => employers.count(it => it == id)).max() else 1
  (most, holders.count(it => not preferred.has(it.id)))
}

// The cost of what's chosen, which an issue has to accept.
fn chosen_cost(
  threshold: Threshold,
  count: Size,
  people: [Custodian],
  preferred: Set<PersonId>,
) -> (Int, Int)? {
  chosen = try choose(threshold, count, people, preferred)
  expect Generation(threshold, chosen.holders.map(holder => Allotment {
    holder,
    envelope: none,
  })) succeeds

  expect chosen.largest_share == cost(chosen.holders, preferred).0
  cost(chosen.holders, preferred)
}

fn drawn_people(
  edit rng: random.Rng,
  count: Size,
  offices: Int,
  most_jobs: Int,
) -> List<Custodian> {
  List.filled_by(count, i => {
    jobs = List.filled_by(rng.below(most_jobs + 1), _ => "o{rng.below(offices)}")
    Custodian { id: "p{i}", employers: Set.of(jobs).keys() }
  })
}

fn drawn_ids(edit rng: random.Rng, people: [Custodian], one_in: Int) -> Set<PersonId> {
  Set.of(people.filter(_ => rng.below(one_in) == 0).map(it => it.id))
}

fn compare_with_every_subset(seed: Int, size: Size) {
  var rng = random.new(seed)
  people = drawn_people(edit rng, size, 1 + rng.below(12), 1 + rng.below(6))
  preferred = drawn_ids(edit rng, people, 2)
  var lowest = Map<Int, (Int, Int)>()
  for bits in 1..1 << size {
    subset = List.filled_by(size, i => i).filter(i => ((bits >> i) & 1) == 1).map(i => people[i])
    own = cost(subset, preferred)
    if own < (lowest.get(subset.size) else (99, 0)) { lowest[subset.size] = own }
  }

  for count in 2..=size {
    for threshold in 2..=count {
      expect chosen_cost(threshold, count, people, preferred)
        == if lowest[count].0 < threshold { some(lowest[count]) } else { none }
    }
  }
}

type Few = Int where 2 <= it <= 9

test "no other subset would be better" (seed: Int, size: Few) {
  compare_with_every_subset(seed, size)
}

test "nor would one of 16 candidates" {
  set_time_limit(2m)
  compare_with_every_subset(each(0..4), 16)
}

// With one employer each, it's just a matter of counting each employer's people.
fn lowest_by_counting(
  threshold: Int,
  count: Int,
  people: [Custodian],
  preferred: Set<PersonId>,
) -> (Int, Int)? {
  var staff = Map<Text, Int>(), preferred_staff = Map<Text, Int>()
  for it in people {
    group = it.employers.first() else it.id
    staff.increment(group)
    if preferred.has(it.id) { preferred_staff.increment(group) }
  }

  for share in 1..threshold {
    if staff.values().sum(size => min(size, share)) >= count {
      return (share, max(count - preferred_staff.values().sum(size => min(size, share)), 0))
    }
  }

  none
}

test "the choice among 1,000 people with one employer each is exact" (seed: Int) {
  var rng = random.new(seed)
  offices = 1 + rng.below(60)
  people = List.filled_by(1_000, i => Custodian {
    id: "p{i}",
    employers: if rng.below(200) == 0 { [] } else { ["o{rng.below(1 + rng.below(offices))}"] },
  })

  preferred = drawn_ids(edit rng, people, 20)
  count = 2 + rng.below(49)
  threshold = 2 + rng.below(count - 1)
  expect chosen_cost(threshold, count, people, preferred)
    == lowest_by_counting(threshold, count, people, preferred)
}

test "past its limit, the search still gets around a holder who's in everyone's way" {
  // Everyone else is in a group of three, of whom any two share an employer.
  groups = List.filled_by(144, i => {
    (group, own) = (i / 3, i % 3)
    Custodian { id: "p{i}", employers: ["o{group}-{own}", "o{group}-{(own + 1) % 3}"] }
  })

  others = [custodian("mari@ria@bank"), custodian("liis@ria"), custodian("jaan@bank")]
  expect chosen_cost(2, 50, groups + others, Set.of(["mari"])) == (1, 50)
}
