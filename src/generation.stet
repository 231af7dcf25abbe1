// One generation of a key's pieces. Pieces are only ever counted here, within their generation.
import json { Json }
import server/store
import ./parties { Custodian, Party }
import ./piece { Fact, Piece }

pub const max_pieces = 50

// How many pieces it takes to use the key. With 1, every custodian could act alone.
pub type Threshold = Int where 2 <= it <= max_pieces

// Who gets a new piece, and in which envelope.
pub data Allotment is Json { holder: Custodian, envelope: Text? }

pub data WouldActAlone { party: Party }

pub type Generation { pub readonly threshold: Threshold, pub readonly pieces: List<Piece> }
  claim @threshold <= @pieces.size
  claim every method { @remembers(old self) }

pub Generation is store.Row

// Whether this keeps all that an earlier state of the generation said about each piece.
pub fn Generation.remembers(self, earlier: Generation) -> Bool {
  @threshold == earlier.threshold
    and @pieces.size == earlier.pieces.size
    and every at, piece in @pieces { piece.remembers(earlier.pieces[at]) }
}

fn share(allotments: [Allotment], party: Party) -> Int {
  allotments.count(it => it.holder.includes(party))
}

pub fn Generation.new(threshold: Threshold, allotments: [Allotment]) -> Generation {
  require threshold <= allotments.size
  claim succeeds == every party: Party { share(allotments, party) < threshold }

  claim if succeeds {
    every party: Party { result.reach(party) < threshold }
  }

  claim if succeeds {
    result.threshold == threshold and result.pieces.size == allotments.size
  }

  for done, allotment in allotments {
    invariant every party: Party {
      if allotments[..done].any(it => it.holder.includes(party)) {
        share(allotments, party) < threshold
      }
    }

    parties = allotment.holder.parties()
    if parties.first_where(party => share(allotments, party) >= threshold) is some(party) {
      fail WouldActAlone { party }
    }
  }

  Generation { threshold, pieces: allotments.map(it => Piece(it.holder, it.envelope)) }
}

// How many pieces the party knows or could have opened.
pub fn Generation.reach(self, party: Party) -> Int { @pieces.count(piece => piece.reaches(party)) }

pub fn Generation.record(edit self, at: Size, fact: Fact) {
  require at < @pieces.size
  claim if fails { identical(self, old self) }

  @pieces[at].record(fact)
}
