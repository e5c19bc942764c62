// Settles one minute: which of the signs in force decide it, and what they say.
import ./signs { Rule, Sign }

pub type Verdict = settled(Rule) | conflict

// `signs` are the ones that say so. There are none if no sign is in force.
pub data Answer { verdict: Verdict, signs: List<Frozen<Sign>> }

// This doesn't look at where the signs stand, or when they're in force.
pub fn wordings_disagree(a: Sign, b: Sign) -> Bool {
  a.rank == b.rank and (a.rule != b.rule or are_rival_bans(a, b))
}

// As "permit A only" and "permit B only" are. It goes by their wording, and not by the zones.
fn are_rival_bans(a: Sign, b: Sign) -> Bool {
  a.rule is :no_parking
    and b.rule is :no_parking
    and a.except_permits != b.except_permits  // This is only for speed.
    and a.except_permits.any(permit => not b.except_permits.has(permit))
    and b.except_permits.any(permit => not a.except_permits.has(permit))
}

// A ban can be the answer even so, if it outranks the two or they're both bans.
pub fn is_disputed(in_force: [Frozen<Sign>]) -> Bool {
  claim result == has_disagreement(in_force)

  in_force.any(sign => in_force.any(other => wordings_disagree(sign, other)))
}

pub fn decide(in_force: [Frozen<Sign>]) -> Answer {
  // If signs of equal rank disagree, it's never legal to park, whatever else is in force.
  claim if has_disagreement(in_force) { result.verdict is :conflict | :settled(:no_parking) }

  claim follows_from(result, in_force)
  claim (result.verdict is :settled(:limited(_) | :unlimited)) == (standing(in_force) is :may_park)
  claim if standing(in_force) is :banned { result.verdict is :settled(:no_parking) }

  best = in_force.min_by(sign => sign.rank)
    else return Answer { verdict: :settled(:unlimited), signs: [] }
  highest = in_force.filter(sign => sign.rank == best.rank)
  if highest.all(sign => sign.rule is :no_parking) {
    return Answer { verdict: :settled(:no_parking), signs: highest }
  }

  contradicted = in_force.filter(sign => in_force.any(other => wordings_disagree(sign, other)))
  if contradicted.is_empty() {
    Answer { verdict: :settled(best.rule), signs: highest }
  } else {
    Answer { verdict: :conflict, signs: contradicted }
  }
}

// The whole rule of precedence, which leaves one verdict and one set of signs to name.
pub spec fn follows_from(answer: Answer, in_force: [Frozen<Sign>]) -> Bool {
  has_right_verdict(answer, in_force) and has_right_signs(answer, in_force)
}

// There's a conflict exactly when signs disagree and the highest rank doesn't ban parking anyway.
// Any other verdict is what all of the highest-ranking signs say, or no limit if there are none.
spec fn has_right_verdict(answer: Answer, in_force: [Frozen<Sign>]) -> Bool {
  is_conflict = has_disagreement(in_force) and not is_banned(in_force)
  match answer.verdict {
    :conflict => is_conflict
    :settled(rule) if in_force.size == 0 => rule is :unlimited
    :settled(rule) => not is_conflict and every sign in in_force {
      if is_highest(sign, in_force) { sign.rule == rule }
    }
  }
}

// A conflict names the signs that disagree, and any other answer names the highest-ranking ones.
spec fn has_right_signs(answer: Answer, in_force: [Frozen<Sign>]) -> Bool {
  (every sign in answer.signs { in_force.has(sign) }) and every sign in in_force {
    answer.signs.has(sign)
      == if answer.verdict is :conflict {
        disagrees_in_wording_with_any(sign, in_force)
      } else {
        is_highest(sign, in_force)
      }
  }
}

spec fn is_highest(sign: Sign, in_force: [Frozen<Sign>]) -> Bool {
  every other in in_force { sign.rank <= other.rank }
}

// A driver's minute is `flagged` whenever signs disagree, even if the answer is a ban.
pub type Standing = may_park | banned | flagged

pub spec fn standing(in_force: [Frozen<Sign>]) -> Standing {
  if has_disagreement(in_force) {
    :flagged
  } else if in_force.size > 0 and is_banned(in_force) {
    :banned
  } else {
    :may_park
  }
}

// Signs of equal rank disagree if their rules differ, or if each invites drivers whom the other
// bans.
pub spec fn disagree_in_wording(a: Sign, b: Sign) -> Bool {
  a.rank == b.rank and (a.rule != b.rule or (invites_banned(a, b) and invites_banned(b, a)))
}

// The sign excepts a permit whose holders the other one bans.
spec fn invites_banned(sign: Sign, other: Sign) -> Bool {
  other.rule is :no_parking
    and any permit in sign.except_permits { not other.except_permits.has(permit) }
}

spec fn disagrees_in_wording_with_any(sign: Sign, in_force: [Frozen<Sign>]) -> Bool {
  any other in in_force { disagree_in_wording(sign, other) }
}

spec fn has_disagreement(in_force: [Frozen<Sign>]) -> Bool {
  any sign in in_force { disagrees_in_wording_with_any(sign, in_force) }
}

spec fn is_banned(in_force: [Frozen<Sign>]) -> Bool {
  every sign in in_force {
    if is_highest(sign, in_force) { sign.rule is :no_parking }
  }
}
