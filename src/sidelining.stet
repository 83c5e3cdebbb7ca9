// How a computer's faults are counted, and the proof that this sidelines it for any bad run of
// votes.
import ./computer { Computer }
import ./vote { Commands, has_ally, has_majority }

pub const faults_to_sideline = 3

pub type Faults = Int where 0 <= it <= faults_to_sideline

// A computer's count after a vote in which these agreed. Losing or missing the vote adds a fault,
// and agreeing takes one away. Nothing changes if there was no majority, or once it's sidelined.
pub fn faults_after(faults: Faults, computer: Computer, agreed: [Computer]) -> Faults {
  if agreed.is_empty() or faults == faults_to_sideline { return faults }
  if agreed.has(computer) { max(faults - 1, 0) } else { faults + 1 }
}

// The rest of this file is for proofs, and never runs. Panel.close_cycle claims to count as
// count_after does.

// How a vote went for one computer. With no majority, there's nobody to say who was wrong.
pub table Mark | weight: Int {
  agreement    | -1
  fault        | 1
  no_majority  | 0
}

pub spec fn mark_of(counted: Commands, computer: Computer) -> Mark {
  if has_ally(counted, computer) { return :agreement }
  if has_majority(counted) { :fault } else { :no_majority }
}

// A computer's count of faults after one more vote. Once it's sidelined, no vote changes that.
pub spec fn count_after(faults: Int, mark: Mark) -> Int {
  if faults == 3 { return 3 }
  match mark {
    :agreement => max(faults - 1, 0)
    :fault => faults + 1
    :no_majority => faults
  }
}

// A computer's count after these votes, from the start or from when it was reinstated.
spec fn count_from(marks: [Mark]) -> Int {
  claim 0 <= result <= 3

  last = marks.last() else return 0
  count_after(count_from(marks[..marks.size - 1]), last)
}

// By how many the faults outnumber the agreements in a run of votes.
spec fn excess(run: [Mark]) -> Int { run.sum(mark => mark.weight) }

// However the votes go, a computer is sidelined as soon as its faults outnumber its agreements by
// three over some run of them, and never otherwise.
pub proof fn sidelines_for_any_bad_run(marks: [Mark]) {
  claim (count_from(marks) == 3) == any end in 0..=marks.size {
    any start in 0..=end { excess(marks[start..end]) >= 3 }
  }

  // Until then, its count is the excess of the worst run that ends with the latest vote.
  claim if count_from(marks) < 3 {
    every start in 0..=marks.size { excess(marks[start..]) <= count_from(marks) }
      and any start in 0..=marks.size { excess(marks[start..]) == count_from(marks) }
  }

  if marks.last() is some(last) {
    earlier = marks[..marks.size - 1]
    sidelines_for_any_bad_run(earlier)
    prove every start in 0..=earlier.size {
      excess(marks[start..]) == excess(earlier[start..]) + last.weight
    }
  }
}
