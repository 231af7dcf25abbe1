// Compares a generation with a model that keeps only dates: when each person saw a piece, and where
// everyone worked on each day. It works out what an organization knows afresh each time.
import random
import ./advice
import ./attendance
import ./generation { Allotment, Generation, NoQuorum, Use, WouldActAlone }
import ./parties { Custodian, Merge, Party }
import ./piece { Contradiction, FormerEmployer, Handover, SealCheck, Sealing, Sighting }
import ./risk

pub type Who = Int where 0 <= it < 7
pub type Office = Int where 0 <= it < 5
pub type Slot = Int where 0 <= it < 7  // It wraps around, in a generation that has fewer pieces.
type Quorum = Int where 2 <= it <= 4
type Spares = Int where 0 <= it <= 2

// Two offices each employ two of the seven people.
pub const first_jobs: List<List<Int>> = [[0], [0], [1], [2], [3], [1], [4]]

// People get a piece each in turn, from `first` on, and then `extra` gets one more.
pub data Issue {
  quorum: Quorum,
  spares: Spares,
  first: Who = 0,
  extra: Who? = none,
  unsealed: Slot? = none,
}

pub fn Issue.holders(self) -> List<Int> {
  var holders = List.filled_by(@quorum + @spares, i => (@first + i) % 7)
  if @extra is some(who) { holders.push(who) }
  holders
}

pub fn Issue.envelope(self, at: Int, generation: Int = 1) -> Text? {
  if @unsealed == at { none } else { "E-{generation}-{at}" }
}

// Every piece is used but those that are left out. One may have a broken seal, and one stay open.
// `named` says whom the minutes name for the first pieces. For the rest, it's today's holder.
pub data Meeting { left_out: List<Slot>, broken: Slot?, left_open: Slot?, named: List<Naming> = [] }

// `past_holder` counts from a piece's first holder, and wraps around.
pub type Naming = past_holder(Slot) | person(Who) | nobody

// Two offices that turn out to be one.
pub data Twins { duplicate: Office, kept: Office } where duplicate != kept

pub fn Twins.new_jobs(self, jobs: [List<Int>]) -> List<List<Int>> {
  jobs.map(employers => {
    var moved = copy employers
    at = employers.find(@duplicate) else return moved
    if employers.has(@kept) { _ = moved.remove(at) } else { moved[at] = @kept }
    moved
  })
}

pub type Step =
  | change_jobs(Who, Office?, Office?)
  | merge(Twins)
  | open(Slot, Bool)
  | open_naming(Slot, Naming)
  | seal(Slot)
  | inspect(Slot, Bool)
  | lose(Slot)
  | destroy(Slot, Bool)
  | see(Slot, Who)
  | show_to_office(Slot, Office)
  | plan(Slot, Who)
  | cancel(Slot)
  | complete(Slot, Bool)
  | hand_over_unplanned(Slot, Who, Bool)
  | meet(Meeting)

// The piece that the step is about, if it's about just one.
pub fn Step.slot(self) -> Slot? {
  match self {
    :seal(slot) | :lose(slot) | :cancel(slot) => slot
    :open(slot, _) | :inspect(slot, _) | :destroy(slot, _) | :complete(slot, _) => slot
    :open_naming(slot, _) => slot
    :see(slot, _) | :show_to_office(slot, _) | :plan(slot, _) | :hand_over_unplanned(slot, _, _) =>
      slot
    :change_jobs(_, _, _) | :merge(_) | :meet(_) => none
  }
}

pub data ModelPiece {
  holder: Int,
  is_sealed: Bool = true,
  is_lost: Bool = false,
  is_destroyed: Bool = false,
  is_leaked: Bool = false,
  checked_on: Int = 0,
  sightings: List<(Int, Int)> = [],  // who, and on which day
  shown_to: List<Int> = [],          // offices
  former_holders: List<Int> = [],
  planned: Int? = none,
}

pub fn ModelPiece.is_in_hand(self) -> Bool { not @is_lost and not @is_destroyed }

// One generation. `jobs[day][person]` is their employers. A day ends whenever someone changes jobs.
pub data Model {
  quorum: Int,
  jobs: List<List<List<Int>>>,
  pieces: List<ModelPiece>,
  merged_away: Set<Int> = Set(),
}

// Returns none if the issue has to be refused.
pub fn Model.issued(issue: Issue, jobs: List<List<Int>>) -> Model? {
  var model = Model { quorum: issue.quorum, jobs: [jobs], pieces: [] }
  for at, holder in issue.holders() {
    is_sealed = issue.envelope(at) is not none
    model.pieces.push(ModelPiece {
      holder,
      is_sealed,
      sightings: if is_sealed { [] } else { [(holder, 0)] },
    })
  }

  if all_parties().any(party => model.within_reach(party) >= model.quorum) { return none }
  model
}

fn Model.today(self) -> Int { @jobs.size - 1 }

pub fn Model.at(self, slot: Slot) -> Int { slot % @pieces.size }

pub fn Model.custodian(self, who: Int) -> Custodian {
  Custodian { id: "p{who}", employers: @jobs[@today()][who].map(office => "o{office}") }
}

fn Model.stood_for(self, who: Int, party: Party, since: Int) -> Bool {
  party == :person("p{who}")
    or @jobs[since..].any(day => day[who].any(office => party == :organization("o{office}")))
}

pub fn Model.stands_for(self, who: Int, party: Party) -> Bool { @stood_for(who, party, @today()) }

pub fn Model.knows(self, piece: ModelPiece, party: Party) -> Bool {
  piece.sightings.any(((who, day)) => @stood_for(who, party, day))
    or piece.shown_to.any(office => party == :organization("o{office}"))
}

pub fn Model.could_open(self, piece: ModelPiece, party: Party) -> Bool {
  not piece.is_destroyed and @stood_for(piece.holder, party, piece.checked_on)
}

pub fn Model.could_have(self, piece: ModelPiece, party: Party) -> Bool {
  @knows(piece, party) or @could_open(piece, party)
}

pub fn Model.within_reach(self, party: Party) -> Int {
  @pieces.count(piece => @could_have(piece, party))
}

pub fn all_parties() -> List<Party> {
  List.filled_by(7, i => Party.person("p{i}")) + List.filled_by(5, i => Party.organization("o{i}"))
}

// Those of the recipient and their employers who would have a quorum, with the piece at `slot`
// and any others for which `also` is true.
pub fn Model.at_quorum(self, slot: Int, to: Int, also: fn(ModelPiece) -> Bool) -> List<Party> {
  all_parties()
    .filter(party => @stands_for(to, party) and @count_with(slot, party, also) >= @quorum)
}

fn Model.count_with(self, slot: Int, party: Party, also: fn(ModelPiece) -> Bool) -> Int {
  var count = 0
  for at, other in @pieces {
    is_promised = other.planned is some(who) and @stands_for(who, party)
    if at == slot or is_promised or @could_have(other, party) or also(other) { count += 1 }
  }

  count
}

pub fn Model.used_at(self, meeting: Meeting) -> List<Int> {
  List
    .filled_by(@pieces.size, at => at)
    .filter(at => not meeting.left_out.first_items(3).any(it => it == at))
}

pub fn ModelPiece.named(self, naming: Naming) -> Int? {
  match naming {
    :past_holder(turn) => @former_holders.get(turn % (@former_holders.size + 1)) else @holder
    :person(who) => who
    :nobody => none
  }
}

pub fn Model.named_at(self, meeting: Meeting, at: Int) -> Int? {
  @pieces[at].named(meeting.named.get(at) else return @pieces[at].holder)
}

// Whom the minutes name for this piece, unless they're about today's holder.
fn Model.late_opener(self, meeting: Meeting, at: Int) -> Int? {
  who = try @named_at(meeting, at)
  if who != @pieces[at].holder or @pieces[at].is_destroyed { who } else { none }
}

fn ModelPiece.naming_refusal(self, named: Int?, allowed: [Int]) -> Text? {
  who = named else return if @former_holders.is_empty() { none } else { "holder_needed" }
  if who == @holder or allowed.has(who) { none } else { "not_holder" }
}

fn ModelPiece.absence(self) -> Text? {
  if @is_destroyed { "piece_destroyed" } else if @is_lost { "piece_lost" } else { none }
}

fn ModelPiece.seal_refusal(self, is_intact: Bool) -> Text? {
  if is_intact or @is_sealed or @is_leaked { none } else { "not_sealed" }
}

// For an opening by today's holder, once nothing else is wrong with it.
fn Model.opening_refusal(self, piece: ModelPiece, is_intact: Bool) -> Text? {
  has_former_employer = any office in 0..5 {
    party = Party.organization("o{office}")
    @could_open(piece, party)
      and not @stands_for(piece.holder, party)
      and not @knows(piece, party)
      and not @merged_away.has(office)
  }

  if is_intact and has_former_employer { "former_employer" } else { piece.seal_refusal(is_intact) }
}

pub fn Model.handover_refusal(self, at: Int, to: Int) -> Text? {
  if @pieces[at].absence() is some(code) { return code }
  if @pieces[at].holder == to { return "already_holder" }
  if @at_quorum(at, to, _ => false).is_empty() { none } else { "would_act_alone" }
}

// The error that the step has to get, or none if it has to be accepted.
pub fn Model.refusal(self, step: Step) -> Text? {
  match step {
    :change_jobs(_, _, _) | :merge(_) | :see(_, _) | :show_to_office(_, _) => none
    :open(slot, is_intact) => {
      piece = @pieces[@at(slot)]
      if piece.is_destroyed { "piece_destroyed" } else { @opening_refusal(piece, is_intact) }
    }
    :inspect(slot, is_intact) | :destroy(slot, is_intact) => {
      piece = @pieces[@at(slot)]
      if piece.is_destroyed { "piece_destroyed" } else { piece.seal_refusal(is_intact) }
    }
    :open_naming(slot, naming) => {
      piece = @pieces[@at(slot)]
      if piece.is_destroyed { return "piece_destroyed" }
      piece.naming_refusal(piece.named(naming), []) else @opening_refusal(piece, true)
    }
    :lose(slot) => @pieces[@at(slot)].absence()
    :seal(slot) => {
      piece = @pieces[@at(slot)]
      if piece.is_in_hand() and piece.is_sealed { "already_sealed" } else { piece.absence() }
    }
    :hand_over_unplanned(slot, to, is_intact) => {
      piece = @pieces[@at(slot)]
      if piece.is_destroyed { return "piece_destroyed" }
      if piece.holder == to { "already_holder" } else { piece.seal_refusal(is_intact) }
    }
    :plan(slot, to) => @handover_refusal(@at(slot), to)
    :cancel(slot) => if @pieces[@at(slot)].planned is none { "not_planned" } else { none }
    :complete(slot, is_intact) => {
      piece = @pieces[@at(slot)]
      to = piece.planned else return "not_planned"
      @handover_refusal(@at(slot), to) else piece.seal_refusal(is_intact)
    }
    :meet(meeting) => {
      used = @used_at(meeting)
      if used.size < @quorum { return "no_quorum" }
      misnamed = used.filter_map(
        at => @pieces[at].naming_refusal(@named_at(meeting, at), @pieces[at].former_holders)
      )
      missing = used
        .filter(at => not (@pieces[at].is_destroyed and @named_at(meeting, at) is not none))
        .filter_map(at => @pieces[at].absence())
      early = used
        .filter(at => @late_opener(meeting, at) is none)
        .filter_map(at => @opening_refusal(@pieces[at], meeting.broken != at))
      (missing + misnamed + early).first().map(code => "{code}")
    }
  }
}

fn ModelPiece.look_at_seal(edit self, is_intact: Bool, today: Int) {
  if @is_sealed and not is_intact {
    @sightings.push((@holder, @checked_on))
    @is_sealed = false
    @is_leaked = true
  }

  @checked_on = today
  @is_lost = false
}

fn ModelPiece.open(edit self, is_intact: Bool, today: Int) {
  @look_at_seal(is_intact, today)
  @is_sealed = false
  @sightings.push((@holder, today))
}

fn ModelPiece.open_late(edit self, who: Int, is_intact: Bool, is_resealed: Bool, today: Int) {
  @sightings.push((who, today))
  if not is_intact { @is_leaked = true }
  if is_resealed { return }

  @is_sealed = false
  for turn, other in @former_holders {
    if @former_holders[..turn].has(who) { @sightings.push((other, today)) }
  }

  @sightings.push((@holder, if @is_destroyed { today } else { @checked_on }))
}

fn ModelPiece.move_to(edit self, to: Int, is_intact: Bool, today: Int) {
  @look_at_seal(is_intact, today)
  @former_holders.push(@holder)
  @holder = to
  @planned = none
  if not @is_sealed { @sightings.push((to, today)) }
}

pub fn offices(first: Office?, second: Office?) -> List<Int> {
  Set.of([first, second].filter_map(office => office.map(it => Int(it)))).keys()
}

// The two were one all along, so whoever ever worked for the duplicate also worked for the other.
fn Model.merge(edit self, twins: Twins) {
  moved = twins.new_jobs(@jobs[@today()])
  for edit day in @jobs {
    for edit employers in day {
      if employers.has(twins.duplicate) { employers.push(twins.kept) }
    }
  }

  for edit piece in @pieces {
    if piece.shown_to.has(twins.duplicate) { piece.shown_to.push(twins.kept) }
  }

  @jobs.push(moved)
  @merged_away.add(twins.duplicate)
}

// Takes a step that isn't refused.
pub fn Model.apply(edit self, step: Step) {
  today = @today()
  match step {
    :change_jobs(who, first, second) => {
      var jobs = copy @jobs[today]
      jobs[who] = offices(first, second)
      @jobs.push(jobs)
    }
    :merge(twins) => @merge(twins)
    :open(slot, is_intact) => @pieces[@at(slot)].open(is_intact, today)
    :open_naming(slot, _) => @pieces[@at(slot)].open(true, today)
    :seal(slot) => @pieces[@at(slot)].is_sealed = true
    :inspect(slot, is_intact) => @pieces[@at(slot)].look_at_seal(is_intact, today)
    :lose(slot) => {
      edit piece = @pieces[@at(slot)]
      piece.is_lost = true
      piece.planned = none
      if not piece.is_sealed { piece.is_leaked = true }
    }
    :destroy(slot, is_intact) => {
      edit piece = @pieces[@at(slot)]
      piece.look_at_seal(is_intact, today)
      piece.is_destroyed = true
      piece.planned = none
    }
    :see(slot, who) => @pieces[@at(slot)].sightings.push((who, today))
    :show_to_office(slot, office) => @pieces[@at(slot)].shown_to.push(office)
    :plan(slot, to) => @pieces[@at(slot)].planned = to
    :cancel(slot) => @pieces[@at(slot)].planned = none
    :complete(slot, is_intact) => {
      edit piece = @pieces[@at(slot)]
      piece.move_to(piece.planned else panic("that step is refused"), is_intact, today)
    }
    :hand_over_unplanned(slot, to, is_intact) => @pieces[@at(slot)].move_to(to, is_intact, today)
    :meet(meeting) => for at in @used_at(meeting) {
      if @late_opener(meeting, at) is some(who) {
        @pieces[at].open_late(who, meeting.broken != at, meeting.left_open != at, today)
      } else {
        @pieces[at].open(meeting.broken != at, today)
        @pieces[at].is_sealed = meeting.left_open != at
      }
    }
  }
}

// Takes the step in the real generation. The model only says where people work, whom an opening
// names, and which offices have been merged away.
fn perform(edit real: Generation, model: Model, step: Step) {
  merged = Set.of(model.merged_away.map(office => "o{office}"))
  match step {
    :change_jobs(who, first, second) => real.update_employers(Custodian {
      id: "p{who}",
      employers: offices(first, second).map(office => "o{office}"),
    })
    :merge(twins) =>
      real.merge_organizations(Merge { duplicate: "o{twins.duplicate}", into: "o{twins.kept}" })
    :open(slot, seal_intact) => {
      at = model.at(slot)
      real.record_opening(at, "p{model.pieces[at].holder}", SealCheck { seal_intact }, merged)
    }
    :open_naming(slot, naming) => {
      at = model.at(slot)
      named = model.pieces[at].named(naming).map(who => "p{who}")
      real.record_opening(at, named, SealCheck { seal_intact: true }, merged)
    }
    :seal(slot) => real.record(model.at(slot), :sealed(Sealing { envelope: "E" }))
    :inspect(slot, seal_intact) =>
      real.record(model.at(slot), :inspected(SealCheck { seal_intact }))
    :lose(slot) => real.record(model.at(slot), :lost)
    :destroy(slot, seal_intact) =>
      real.record(model.at(slot), :destroyed(SealCheck { seal_intact }))
    :see(slot, who) =>
      real.record(model.at(slot), :seen(Sighting { by: model.custodian(who).parties() }))
    :show_to_office(slot, office) =>
      real.record(model.at(slot), :seen(Sighting { by: [:organization("o{office}")] }))
    :plan(slot, to) => real.plan_handover(model.at(slot), model.custodian(to))
    :cancel(slot) => {
      if real.pieces[model.at(slot)].planned_for is none { fail NotPlanned {} }
      real.cancel_handover(model.at(slot))
    }
    :complete(slot, seal_intact) => {
      to = real.pieces[model.at(slot)].planned_for else fail NotPlanned {}
      real.hand_over(model.at(slot), to, seal_intact)
    }
    :hand_over_unplanned(slot, to, seal_intact) =>
      real.record(model.at(slot), :handed_over(Handover { to: model.custodian(to), seal_intact }))
    :meet(meeting) => {
      var held = copy real
      used = model.used_at(meeting).map(at => Use {
        at,
        holder: model.named_at(meeting, at).map(who => "p{who}"),
        seal_intact: meeting.broken != at,
        new_envelope: if meeting.left_open == at { none } else { "E" },
      })

      people = List.filled_by(7, who => model.custodian(who))
      held.hold_ceremony(used, Map.of(people, it => (it.id, it.employers)), merged)
      real = held
    }
  }
}

data NotPlanned {}

fn error_of(edit real: Generation, model: Model, step: Step) -> Text? {
  perform(edit real, model, step) catch e {
    return match e {
      Contradiction(reason) => "{reason.name}"
      WouldActAlone(_) => "would_act_alone"
      FormerEmployer(_) => "former_employer"
      NoQuorum(_) => "no_quorum"
      NotPlanned(_) => "not_planned"
    }
  }

  none
}

// The two have to refuse the same steps, for the same reasons.
pub fn take_step(edit real: Generation, edit model: Model, step: Step) {
  refusal = model.refusal(step)
  expect error_of(edit real, model, step) == refusal
  if refusal is none { model.apply(step) }
}

// If the issue is refused, this starts with three of five pieces instead.
pub fn start(issue: Issue) -> (Generation, Model) {
  staff = Model { quorum: issue.quorum, jobs: [first_jobs], pieces: [] }
  holders = issue.holders()
  allotments = List.filled_by(holders.size, at => Allotment {
    holder: staff.custodian(holders[at]),
    envelope: issue.envelope(at),
  })

  model = Model.issued(issue, first_jobs) else {
    expect Generation(issue.quorum, allotments) fails _
    return start(Issue { quorum: 3, spares: 2 })
  }

  (Generation(issue.quorum, allotments), model)
}

test "what's refused, and who knows or could have each piece, match the dates" (
  issue: Issue,
  steps: List<Step>,
) {
  compare(issue, steps)
}

// Generated steps seldom pass a piece through several hands before a ceremony.
test "late minutes match the dates" (seed: Int) {
  var rng = random.new(seed), steps = List<Step>()
  for _ in 0..20 {
    steps.push(match rng.below(6) {
      0 => :change_jobs(rng.below(7), rng.below(5), none)
      1 => :plan(rng.below(3), rng.below(7))
      2 => :meet(Meeting {
        left_out: [],
        broken: rng.below(7),
        left_open: rng.below(7),
        named: List.filled_by(3, _ => Naming.past_holder(rng.below(7))),
      })
      else => :hand_over_unplanned(rng.below(3), rng.below(7), true)
    })
  }

  compare(Issue { quorum: 3, spares: 0, first: 1 }, steps)
}

test "minutes that are entered after a destruction match the dates" (seed: Int) {
  var rng = random.new(seed), steps = List<Step>()
  for _ in 0..6 {
    steps.push(:hand_over_unplanned(rng.below(3), rng.below(3), true))
  }

  for _ in 0..4 {
    steps.push(:destroy(rng.below(3), rng.below(4) > 0))
    steps.push(:change_jobs(rng.below(4), rng.below(5), none))
    steps.push(:meet(Meeting {
      left_out: [],
      broken: rng.below(7),
      left_open: rng.below(4),
      named: List.filled_by(3, _ => match rng.below(12) {
        0 => Naming.nobody
        1 => :person(rng.below(7))
        else => :past_holder(rng.below(7))
      }),
    }))
  }

  compare(Issue { quorum: 3, spares: 0, first: 1 }, steps)
}

// Generated steps seldom merge an office that has lost its staff.
test "merges match the dates" (seed: Int) {
  var rng = random.new(seed), steps = List<Step>()
  for _ in 0..20 {
    office = rng.below(5)
    steps.push(match rng.below(8) {
      0 => :merge(Twins { duplicate: office, kept: (office + 1 + rng.below(4)) % 5 })
      1 => :show_to_office(rng.below(7), office)
      2 => :open(rng.below(7), true)
      3 => :inspect(rng.below(7), rng.below(2) == 0)
      4 => :plan(rng.below(7), rng.below(7))
      else => :change_jobs(rng.below(7), office, rng.below(5))
    })
  }

  compare(Issue { quorum: 4, spares: 1 }, steps)
}

fn compare(issue: Issue, steps: [Step]) {
  var (real, model) = start(issue)
  for step in steps {
    take_step(edit real, edit model, step)
    for at, piece in model.pieces {
      expect real.pieces[at].holder == model.custodian(piece.holder)
      expect real.pieces[at].former_holders == piece.former_holders.map(who => "p{who}")
      expect real.pieces[at].planned_for == piece.planned.map(who => model.custodian(who))
      expect real.pieces[at].is_at_large() == (piece.is_lost or piece.is_leaked)
      expect (real.pieces[at].whereabouts is :held) == piece.is_in_hand()
      expect (real.pieces[at].envelope is not none) == piece.is_sealed
      for party in all_parties() {
        expect real.pieces[at].known_to.has(party) == model.knows(piece, party)
        expect real.pieces[at].reaches(party) == model.could_have(piece, party)
      }
    }
  }
}

pub fn ModelPiece.is_at_large(self) -> Bool { @is_lost or @is_leaked }

pub fn Model.worst_case(self, party: Party) -> Int {
  @pieces.count(piece => @could_have(piece, party) or piece.is_at_large())
}

pub fn Model.is_exposed(self) -> Bool { all_parties().any(party => @worst_case(party) >= @quorum) }

// What no handover could mend.
pub fn Model.reissue_reasons(self) -> List<Text> {
  var reasons = List<Text>()
  if all_parties()
      .any(party => @pieces.count(it => @knows(it, party) or it.is_at_large()) >= @quorum) {
    reasons.push("quorum_seen")
  }

  in_hand = @pieces.count(piece => piece.is_in_hand())
  if in_hand < @quorum { reasons.push("quorum_lost") }
  if in_hand == @quorum and in_hand < @pieces.size { reasons.push("no_spare_piece") }
  reasons
}

// `here` is the people who are available.
pub fn Model.is_sound(self, here: [Int]) -> Bool {
  not @is_exposed() and @pieces.all(piece => not piece.is_in_hand() or here.has(piece.holder))
}

fn Model.is_safe_move(self, at: Int, to: Int) -> Bool {
  @handover_refusal(at, to) is none and @at_quorum(at, to, piece => piece.is_at_large()).is_empty()
}

// How many pieces are with people who are away, or have to be taken from someone with a quorum.
fn Model.trouble(self, here: [Int]) -> Int {
  @pieces.count(piece => piece.is_in_hand() and not here.has(piece.holder))
    + all_parties().sum(party => max(@worst_case(party) - @quorum + 1, 0))
}

fn Model.can_be_mended(self, here: [Int]) -> Bool {
  if @is_sound(here) { return true }
  for at in 0..@pieces.size {
    for to in here.filter(to => @is_safe_move(at, to)) {
      var moved = copy self
      moved.apply(:hand_over_unplanned(at, to, true))
      if moved.trouble(here) < @trouble(here) and moved.can_be_mended(here) { return true }
    }
  }

  false
}

// Cancels every plan but those of the `kept` pieces, inspects every seal, and then tries every run
// of safe handovers that each mend something.
pub fn Model.handovers_would_do(self, here: [Int], kept: [Int] = []) -> Bool {
  var inspected = copy self
  for at, edit piece in inspected.pieces {
    if not kept.has(at) { piece.planned = none }
    if piece.is_in_hand() { piece.look_at_seal(true, @today()) }
  }

  inspected.can_be_mended(here)
}

// Positions of pieces, and for each move its recipient.
pub data Remedy { cancellations: List<Int>, inspections: List<Int>, moves: List<(Int, Int)> }

fn Model.can_follow(self, remedy: Remedy) -> Bool {
  var after = copy self
  for at in remedy.cancellations {
    if after.refusal(:cancel(at)) is not none { return false }
    after.apply(:cancel(at))
  }

  for at in remedy.inspections { after.apply(:inspect(at, true)) }
  for (at, to) in remedy.moves {
    if not after.is_safe_move(at, to) { return false }
    after.apply(:hand_over_unplanned(at, to, true))
  }

  true
}

pub fn Model.is_blocked(self, at: Int, here: [Int]) -> Bool {
  @pieces[at].planned is some(to) and (not here.has(to) or @handover_refusal(at, to) is not none)
}

// Plans are canceled only as a last resort, blocked ones first, and only if they're in the way.
pub fn Model.check_cancellations(self, remedy: Remedy, here: [Int]) {
  canceled = remedy.cancellations
  expect canceled.is_sorted() and @can_follow(remedy)
  if canceled.is_empty() { return }

  all = List.filled_by(@pieces.size, at => at)
  expect not remedy.moves.is_empty() and not @handovers_would_do(here, kept: all)
  if canceled.any(at => not @is_blocked(at, here)) {
    expect not @handovers_would_do(here, kept: all.filter(at => not @is_blocked(at, here)))
  }

  for spared in canceled {
    expect not @can_follow(Remedy { ..remedy, cancellations: canceled.filter(at => at != spared) })
  }
}

// How well the person suits as the piece's recipient. Less is better.
fn Model.rank(self, at: Int, to: Int) -> (Bool, Int, Int) {
  nearest = all_parties()
      .filter(party => @stands_for(to, party))
      .map(party => @count_with(at, party, piece => piece.is_at_large()))
      .max()
    else panic("everyone stands for themselves")
  (@pieces[at].planned != to, nearest, @pieces.count(piece => piece.holder == to))
}

// At each handover, nobody who suits better was passed over, unless the rest couldn't then be
// mended.
pub fn Model.check_recipients(self, remedy: Remedy, here: [Int]) {
  var now = copy self
  for at in remedy.cancellations { now.apply(:cancel(at)) }
  for at in remedy.inspections { now.apply(:inspect(at, true)) }
  for (at, to) in remedy.moves {
    for other in here.filter(
      it => now.is_safe_move(at, it) and now.rank(at, it) < now.rank(at, to)
    ) {
      var instead = copy now
      instead.apply(:hand_over_unplanned(at, other, true))
      expect not instead.can_be_mended(here)
    }

    now.apply(:hand_over_unplanned(at, to, true))
  }
}

// Those who would know a quorum after a ceremony with these pieces.
pub fn Model.quorum_knowers(self, chosen: [Int]) -> List<Party> {
  var after = copy self
  for at in chosen { after.apply(:open(at, true)) }
  all_parties().filter(party => after.pieces.count(piece => after.knows(piece, party)) >= @quorum)
}

// The attendees and employers who would, if they also had the lost and leaked pieces.
pub fn Model.exposed_attendees(self, chosen: [Int]) -> List<Party> {
  var after = copy self
  for at in chosen { after.apply(:open(at, true)) }
  all_parties().filter(party => {
    chosen.any(at => @stands_for(@pieces[at].holder, party))
      and after.pieces.count(piece => after.knows(piece, party) or piece.is_at_large()) >= @quorum
  })
}

// With most seals broken, nearly every generation would soon be beyond repair.
pub fn Step.with_intact_seals(self) -> Step {
  match self {
    :open(slot, _) => :open(slot, true)
    :inspect(slot, _) => :inspect(slot, true)
    :destroy(slot, _) => :destroy(slot, true)
    :complete(slot, _) => :complete(slot, true)
    :hand_over_unplanned(slot, to, _) => :hand_over_unplanned(slot, to, true)
    :meet(meeting) => :meet(Meeting { ..meeting, broken: none })
    else => self
  }
}

// Takes the steps, and calls `check` after each one, with the people who are available.
fn after_each_step(
  issue: Issue,
  steps: [Step],
  is_careful: Bool,
  away: [Who],
  check: fn(Generation, Model, [Int]),
) {
  var (real, model) = start(issue)
  here = List.filled_by(7, who => who).filter(who => not away.first_items(3).any(it => it == who))
  for step in steps {
    take_step(edit real, edit model, if is_careful { step.with_intact_seals() } else { step })
    check(real, model, here)
  }
}

fn check_advice(real: Generation, model: Model, here: [Int]) {
  reasons = model.reissue_reasons()
  match advice.advise(real, here.map(who => model.custodian(who))) {
    :all_is_well => expect reasons.is_empty() and model.is_sound(here)
    :reissue([:no_safe_replacement]) =>
      expect reasons.is_empty() and not model.handovers_would_do(here)
    :reissue(given) => expect not reasons.is_empty() and given.map(it => "{it.name}") == reasons
    :repair(repairs) => {
      expect reasons.is_empty() and not model.is_sound(here)
      moves = repairs.replacements.map(
        it => (
          Int(it.at),
          here.first_where(who => model.custodian(who) == it.to) else panic("they're away"),
        )
      )
      remedy = Remedy {
        cancellations: repairs.cancellations.map(at => Int(at)),
        inspections: repairs.inspections.map(at => Int(at)),
        moves,
      }

      model.check_cancellations(remedy, here)
      model.check_recipients(remedy, here)

      var repaired = copy real, expected = copy model
      for at in repairs.cancellations { take_step(edit repaired, edit expected, :cancel(at)) }
      for at in repairs.inspections {
        expect expected.pieces[at].is_in_hand()
        take_step(edit repaired, edit expected, :inspect(at, true))
      }

      for (at, to) in moves {
        expect expected.is_safe_move(at, to)
        for step in [Step.plan(at, to), :complete(at, true)] {
          take_step(edit repaired, edit expected, step)
        }
      }

      expect expected.is_sound(here)
      expect advice.advise(repaired, here.map(who => model.custodian(who))) is :all_is_well
    }
  }
}

test "the advice matches the dates, and its repairs are accepted and leave nothing wrong" (
  issue: Issue,
  steps: List<Step>,
  is_careful: Bool,
  away: List<Who>,
) {
  after_each_step(
    issue,
    steps,
    is_careful,
    away,
    (real, model, here) => check_advice(real, model, here),
  )
}

// Generated steps seldom leave several pieces to move and only just enough people to take them.
test "the advice matches the dates when replacements are scarce" (seed: Int) {
  var rng = random.new(seed)
  var (real, model) = start(Issue { quorum: 2 + rng.below(2), spares: 1, first: rng.below(7) })
  for _ in 0..4 {
    take_step(edit real, edit model, :change_jobs(rng.below(7), rng.below(5), none))
  }

  for _ in 0..2 {
    take_step(edit real, edit model, :see(rng.below(7), rng.below(7)))
  }

  check_advice_whoever_leaves(real, model)
}

test "the advice matches the dates when plans are in the way" (seed: Int) {
  var rng = random.new(seed)
  var (real, model) =
    start(Issue { quorum: 2 + rng.below(2), spares: 1 + rng.below(2), first: rng.below(7) })
  for _ in 0..12 {
    take_step(edit real, edit model, :plan(rng.below(7), rng.below(7)))
  }

  for _ in 0..2 {
    take_step(edit real, edit model, :change_jobs(rng.below(7), rng.below(5), none))
  }

  if rng.below(3) == 0 { take_step(edit real, edit model, :lose(rng.below(7))) }
  check_advice_whoever_leaves(real, model)
}

// Generated steps seldom leave custodians as far from a quorum as the others are.
test "the advice matches the dates when custodians could take another piece" (seed: Int) {
  var rng = random.new(seed)
  var (real, model) = start(Issue { quorum: 4, spares: 2, first: rng.below(7) })
  for _ in 0..3 {
    slot = rng.below(7)
    take_step(edit real, edit model, match rng.below(6) {
      0 => :lose(slot)
      1 => :destroy(slot, true)
      2 => :inspect(slot, false)
      3 => :hand_over_unplanned(slot, rng.below(7), true)
      4 => :plan(slot, rng.below(7))
      else => :change_jobs(rng.below(7), rng.below(5), none)
    })
  }

  check_advice_whoever_leaves(real, model)
}

fn check_advice_whoever_leaves(real: Generation, model: Model) {
  for first in 0..7 {
    for second in first..7 {
      here = List.filled_by(7, who => who).filter(who => who != first and who != second)
      check_advice(real, model, here)
    }
  }
}

test "with an outsider for each piece, only losses can leave no safe replacement" (
  issue: Issue,
  steps: List<Step>,
  is_careful: Bool,
  away: List<Who>,
) {
  after_each_step(issue, steps, is_careful, away, (real, model, here) => {
    outsiders =
      List.filled_by(model.pieces.size, i => Custodian { id: "outsider {i}", employers: [] })
    if advice.advise(real, here.map(who => model.custodian(who)) + outsiders)
        is :reissue([:no_safe_replacement]) {
      expect model.pieces.count(piece => piece.is_at_large()) + 1 == model.quorum
    }
  })
}

test "a proposal warns of just those who would then know a quorum" (
  issue: Issue,
  steps: List<Step>,
  is_careful: Bool,
  away: List<Who>,
) {
  after_each_step(issue, steps, is_careful, away, (real, model, here) => {
    proposal = attendance.propose(real, Set.of(here.map(who => "p{who}"))) else return
    expect Set.of(attendance.would_know_quorum(real, proposal.chosen))
      == Set.of(model.quorum_knowers(proposal.chosen.map(at => Int(at))))
    expect Set.of(attendance.would_expose(real, proposal.chosen))
      == Set.of(model.exposed_attendees(proposal.chosen.map(at => Int(at))))
  })
}

test "a plan warns of just those who could then have a quorum, and nobody else gains one" (
  issue: Issue,
  steps: List<Step>,
  is_careful: Bool,
  slot: Slot,
) {
  after_each_step(issue, steps, is_careful, [], (real, model, here) => {
    at = model.at(slot)
    for to in here.filter(to => model.handover_refusal(at, to) is none) {
      var planned = copy real, after = copy model
      take_step(edit planned, edit after, :plan(at, to))
      warned = risk.exposed_by_plans(planned, model.custodian(to))
      expect Set.of(warned) == Set.of(model.at_quorum(at, to, piece => piece.is_at_large()))

      after.apply(:complete(at, true))
      for party in all_parties().filter(party => model.worst_case(party) < model.quorum) {
        expect warned.has(party) or after.worst_case(party) < model.quorum
      }
    }
  })
}
