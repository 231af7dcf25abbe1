// Compares a generation with a model that keeps only dates: when each person saw a piece, and where
// everyone worked on each day. It works out what an organization knows afresh each time.
import ./advice
import ./generation { Allotment, Generation }
import ./parties { Custodian, Party }
import ./piece { Fact, Handover, SealCheck, Sealing, Sighting }

type Who = Int where 0 <= it < 7
type Office = Int where 0 <= it < 5
type Slot = Int where 0 <= it < 5
const quorum = 3

type Step =
  | change_jobs(Who, Office?, Office?)
  | open(Slot, Bool)
  | seal(Slot)
  | inspect(Slot, Bool)
  | lose(Slot)
  | destroy(Slot, Bool)
  | see(Slot, Who)
  | plan(Slot, Who)
  | complete(Slot, Bool)
  | hand_over_unplanned(Slot, Who, Bool)

data ModelPiece {
  holder: Int,
  is_sealed: Bool = true,
  is_lost: Bool = false,
  is_destroyed: Bool = false,
  is_leaked: Bool = false,
  checked_on: Int = 0,
  sightings: List<(Int, Int)> = [],  // who, and on which day
  planned: Int? = none,
}

// `jobs[day][person]` is their employers. A day ends whenever someone changes jobs.
data Model { jobs: List<List<List<Int>>>, pieces: List<ModelPiece> }

fn Model.today(self) -> Int { @jobs.size - 1 }

fn Model.custodian(self, who: Int) -> Custodian {
  Custodian { id: "p{who}", employers: @jobs[@today()][who].map(office => "o{office}") }
}

fn Model.stood_for(self, who: Int, party: Party, since: Int) -> Bool {
  party == :person("p{who}")
    or @jobs[since..].any(day => day[who].any(office => party == :organization("o{office}")))
}

fn Model.knows(self, piece: ModelPiece, party: Party) -> Bool {
  piece.sightings.any(((who, day)) => @stood_for(who, party, day))
}

fn Model.could_have(self, piece: ModelPiece, party: Party) -> Bool {
  @knows(piece, party)
    or (not piece.is_destroyed and @stood_for(piece.holder, party, piece.checked_on))
}

fn all_parties() -> List<Party> {
  List.filled_by(7, i => Party.person("p{i}")) + List.filled_by(5, i => Party.organization("o{i}"))
}

fn Model.allows(self, slot: Int, to: Int) -> Bool {
  piece = @pieces[slot]
  if piece.is_lost or piece.is_destroyed or piece.holder == to { return false }
  all_parties().filter(party => @stood_for(to, party, @today())).all(party => {
    var count = 0
    for at, other in @pieces {
      is_promised = other.planned is some(who) and @stood_for(who, party, @today())
      if at == slot or is_promised or @could_have(other, party) { count += 1 }
    }

    count < quorum
  })
}

fn ModelPiece.look_at_seal(edit self, is_intact: Bool, today: Int) {
  if @is_sealed and not is_intact {
    @sightings.push((@holder, @checked_on))
    @is_sealed = false
    @is_leaked = true
  }

  @checked_on = today
  @is_lost = false
}

fn ModelPiece.move_to(edit self, to: Int, is_intact: Bool, today: Int) {
  @look_at_seal(is_intact, today)
  @holder = to
  @planned = none
  if not @is_sealed { @sightings.push((to, today)) }
}

fn accepts(edit real: Generation, slot: Slot, fact: Fact) -> Bool {
  real.record(slot, fact) catch _ { return false }
  true
}

fn take_step(edit real: Generation, edit model: Model, step: Step) {
  today = model.today()
  match step {
    :change_jobs(who, first, second) => {
      var jobs = copy model.jobs[today]
      jobs[who] = [first, second].filter_map(office => office.map(it => Int(it)))
      model.jobs.push(jobs)
      real.update_employers(model.custodian(who))
    }
    :open(slot, seal_intact) => if accepts(edit real, slot, :opened(SealCheck { seal_intact })) {
      edit piece = model.pieces[slot]
      piece.look_at_seal(seal_intact, today)
      piece.is_sealed = false
      piece.sightings.push((piece.holder, today))
    }
    :seal(slot) => if accepts(edit real, slot, :sealed(Sealing { envelope: "E" })) {
      model.pieces[slot].is_sealed = true
    }
    :inspect(slot, seal_intact) => if accepts(edit real, slot, :inspected(SealCheck {
      seal_intact,
    })) {
      model.pieces[slot].look_at_seal(seal_intact, today)
    }
    :lose(slot) => if accepts(edit real, slot, :lost) {
      edit piece = model.pieces[slot]
      piece.is_lost = true
      piece.planned = none
      if not piece.is_sealed { piece.is_leaked = true }
    }
    :destroy(slot, seal_intact) => if accepts(edit real, slot, :destroyed(SealCheck {
      seal_intact,
    })) {
      edit piece = model.pieces[slot]
      piece.look_at_seal(seal_intact, today)
      piece.is_destroyed = true
      piece.planned = none
    }
    :see(slot, who) => {
      real.record(slot, :seen(Sighting { by: model.custodian(who).parties() }))
      model.pieces[slot].sightings.push((who, today))
    }
    :plan(slot, to) => if model.allows(slot, to) {
      real.plan_handover(slot, model.custodian(to))
      model.pieces[slot].planned = to
    } else {
      expect real.plan_handover(slot, model.custodian(to)) fails _
    }
    :complete(slot, seal_intact) => {
      to = model.pieces[slot].planned else return
      if model.allows(slot, to) {
        real.hand_over(slot, model.custodian(to), seal_intact)
        model.pieces[slot].move_to(to, seal_intact, today)
      } else {
        expect real.hand_over(slot, model.custodian(to), seal_intact) fails _
      }
    }
    :hand_over_unplanned(slot, to, seal_intact) => {
      if accepts(edit real, slot, :handed_over(Handover { to: model.custodian(to), seal_intact })) {
        model.pieces[slot].move_to(to, seal_intact, today)
      }
    }
  }
}

// Five people hold a piece each, and two more could. Two offices each employ two of them.
fn start() -> (Generation, Model) {
  model = Model {
    jobs: [[[0], [0], [1], [2], [3], [1], [4]]],
    pieces: List.filled_by(5, holder => ModelPiece { holder }),
  }

  (
    Generation(quorum, List.filled_by(5, i => Allotment {
      holder: model.custodian(i),
      envelope: "E",
    })),
    model,
  )
}

test "who knows or could have each piece matches the dates" (steps: List<Step>) {
  var (real, model) = start()
  for step in steps {
    take_step(edit real, edit model, step)
    for at, piece in model.pieces {
      expect real.pieces[at].holder == model.custodian(piece.holder)
      expect real.pieces[at].planned_for == piece.planned.map(who => model.custodian(who))
      expect real.pieces[at].is_at_large() == (piece.is_lost or piece.is_leaked)
      for party in all_parties() {
        expect real.pieces[at].known_to.has(party) == model.knows(piece, party)
        expect real.pieces[at].reaches(party) == model.could_have(piece, party)
      }
    }
  }
}

test "recommended repairs are accepted, and leave nothing wrong" (
  steps: List<Step>,
  away: List<Who>,
) {
  var (real, model) = start()
  for step in steps {
    take_step(edit real, edit model, step)
    here = List.filled_by(7, who => who).filter(who => not away.first_items(2).any(it => it == who))
    candidates = here.map(who => model.custodian(who))
    :repair(repairs) = advice.advise(real, candidates) else continue

    var repaired = copy real
    for at in repairs.inspections {
      repaired.record(at, :inspected(SealCheck { seal_intact: true }))
    }

    for it in repairs.replacements {
      expect candidates.has(it.to)
      repaired.plan_handover(it.at, it.to)
      repaired.hand_over(it.at, it.to, true)
    }

    expect advice.advise(repaired, candidates) is :all_is_well
  }
}
