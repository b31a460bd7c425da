// A list of whirlpools, each with its curve: the strength that it would have if that weren't
// rounded. Without those, one that lost less than a half in each substep would never weaken.
//
// Callers are lent the whirlpools as one slice, with no copy, so the curves are in a list of their
// own. Only this module touches that, and it takes and gives the two together.
import ./plane { Vec }
import ./whirlpools { Whirlpool }

pub data Entry { whirlpool: Whirlpool, curve: F64 }

pub type Roster { pub readonly whirlpools: List<Whirlpool> = [], curves: List<F64> = [] }
  claim @curves.size == @whirlpools.size

pub fn Roster.new() -> Roster { Roster {} }

pub fn Roster.entry(self, at: Int) -> Entry {
  Entry { whirlpool: @whirlpools[at], curve: @curves[at] }
}

pub fn Roster.push(edit self, entry: Entry) {
  @whirlpools.push(entry.whirlpool)
  @curves.push(entry.curve)
}

pub fn Roster.set(edit self, at: Int, entry: Entry) {
  (@whirlpools[at], @curves[at]) = (entry.whirlpool, entry.curve)
}

pub fn Roster.remove(edit self, at: Int) -> Entry {
  Entry { whirlpool: @whirlpools.remove(at), curve: @curves.remove(at) }
}

pub fn Roster.move(edit self, at: Int, position: Vec) { @whirlpools[at].position = position }
