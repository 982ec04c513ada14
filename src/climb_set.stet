// A set of climbs that takes one bit for each id.
//
// Each viewer who asks for `reachable` has one. On the largest wall it takes about 1 KB, where a
// Set took 0.3 MB, and 500 of those left the staff too little memory to change a hold. Bits suit
// the ids, since those count up from 1.
import bitset { BitSet }
import ./climb { ClimbId }

pub type ClimbSet { bits: BitSet = BitSet() }

pub fn ClimbSet.new() -> ClimbSet { ClimbSet {} }

pub fn ClimbSet.has(self, id: ClimbId) -> Bool { @bits.has(Int(id)) }

pub fn ClimbSet.add(edit self, id: ClimbId) { @bits.add(Size(Int(id))) }

pub fn ClimbSet.remove(edit self, id: ClimbId) { @bits.remove(Int(id)) }
