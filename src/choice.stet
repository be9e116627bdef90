// Chooses among the fits of one run, and says how strongly the run supports that choice.

import ./fit { Fit }
import ./laws { Mechanism, is_part_of }
import ./solution { Solution }

pub type Support = inconclusive | weak | moderate | strong

// The best-scoring of the other laws. `lead` is its score less the chosen one's.
//
// A rejected fit can be the rival, and then the lead may be negative. Its law can't be chosen, but
// a choice isn't well supported just because a curve that fits as well was ruled out.
//
// A combined law can always copy its own part, so it's only that part's rival if it scores lower.
pub data Rival { mechanism: Mechanism, lead: F64 }

// How well the readings show two mechanisms at all, whichever pair it is. `single` is the
// best-scoring single law, even a rejected one, and `lead` is its score less the chosen one's.
pub data MixtureSupport { single: Mechanism, lead: F64, support: Support }

pub data Choice {
  mechanism: Mechanism,
  score: F64,
  // There's a rival unless no law that could be one has a finite score.
  rival: Rival?,
  // How much each of the chosen fit's residuals repeats the one before it, from 0 to nearly 1.
  drift: F64,
  // The chosen fit is a blocking or combined law's, and has under a tenth of its initial flux left
  // at the second point. The support is then inconclusive.
  missed_start: Bool,
  support: Support,
  // A combined choice has this, unless no single law has a finite score.
  mixture_support: MixtureSupport? = none,
}

// Returns the accepted fit with the lowest score, or the first of them if there's a tie.
pub fn choose(fits: [Fit]) -> Choice? {
  proved require every fit in fits {
    if fit.rejection is none { has_score(fit) }
  }

  proved require every fit in fits {
    if fit.solution is some(found) {
      0 < found.degrees_of_freedom <= found.residuals.size and found.drift >= 0.0
    }
  }

  claim is_right_choice(result, fits)

  best = try lowest_scoring(fits, fit => fit.is_accepted())
  score = best.solution.score
  over_rival = lead_over(best.solution, fits, fit => can_rival(fit, best.mechanism, score))
  over_single = if best.mechanism.is_combined() {
    lead_over(best.solution, fits, fit => not fit.mechanism.is_combined())
  } else {
    none
  }

  Choice {
    mechanism: best.mechanism,
    score,
    rival: over_rival.map(lead => Rival { mechanism: lead.over, lead: lead.amount }),
    drift: best.solution.drift,
    missed_start: best.solution.missed_start,
    support: over_rival?.support else :inconclusive,
    mixture_support: over_single.map(lead => MixtureSupport {
      single: lead.over,
      lead: lead.amount,
      support: lead.support,
    }),
  }
}

data Lead { over: Mechanism, amount: F64, support: Support }

// Returns the chosen solution's lead over the best-scoring fit that competes, with its grade.
fn lead_over(best: Solution, fits: [Fit], competes: pure fn(Fit) -> Bool) -> Lead? {
  proved require 0 < best.degrees_of_freedom <= best.residuals.size
  proved require best.drift >= 0.0 and best.score.is_finite()

  claim every fit in fits {
    if competes(fit) and fit.solution is some(found) and found.score.is_finite() {
      result is some(lead)
        and (lead.support == :inconclusive or is_behind(found.score, best.score, lead.support))
    }
  }

  claim if result is some(lead) {
    follows_table_of_grades(lead.support, lead.amount, best)
      and is_earned_without_warnings(lead.support, lead.amount, best)
  }

  other = try lowest_scoring(fits, competes)
  amount = other.solution.score - best.score
  prove every fit in fits {
    if competes(fit) and fit.solution is some(found) and found.score.is_finite() {
      found.score - best.score >= amount
    }
  }

  is_ahead = best.score < other.solution.score
  support = if is_ahead { support_for(amount, best) } else { Support.inconclusive }
  Lead { over: other.mechanism, amount, support }
}

fn can_rival(fit: Fit, chosen: Mechanism, score: F64) -> Bool {
  if fit.mechanism.has_part(chosen) { return fit.solution is some(found) and found.score < score }
  fit.mechanism != chosen
}

data Candidate { at: Size, mechanism: Mechanism, solution: read Solution }

fn lowest_scoring(fits: [Fit], competes: pure fn(Fit) -> Bool) -> Candidate? {
  claim every fit in fits {
    if competes(fit) and fit.solution is some(found) and found.score.is_finite() {
      result is some(lowest) and lowest.solution.score <= found.score
    }
  }

  claim if result is some(lowest) {
    lowest.at < fits.size
      and competes(fits[lowest.at])
      and fits[lowest.at].mechanism == lowest.mechanism
      and identical(fits[lowest.at].solution, some(lowest.solution))
      and lowest.solution.score.is_finite()
      and every fit in fits[..lowest.at] {
        if competes(fit) and fit.solution is some(found) and found.score.is_finite() {
          lowest.solution.score < found.score
        }
      }
  }

  var best: Candidate? = none
  for at, fit in fits {
    found = fit.solution else continue
    if not found.score.is_finite() or not competes(fit) { continue }
    if best is some(leader) and leader.solution.score <= found.score { continue }
    best = Candidate { at, mechanism: fit.mechanism, solution: found }
  }

  best
}

// The thresholds are Kass and Raftery's, which are meant for long runs. In a short one, a wrong
// law often passes close to every point by luck. So the lead only counts for the points that
// weren't used up by the parameters. Nor is a point fresh evidence if it repeats the error of the
// one before it, so the lead is discounted for the drift too.
fn support_for(lead: F64, chosen: Solution) -> Support {
  proved require 0 < chosen.degrees_of_freedom <= chosen.residuals.size
  proved require lead >= 0.0 and chosen.drift >= 0.0

  claim result == :inconclusive or lead >= least_lead(result)
  claim result == :inconclusive or lead * spare_fraction(chosen) >= least_lead(result)

  if chosen.missed_start { return :inconclusive }
  spare = F64(chosen.degrees_of_freedom) / F64(chosen.residuals.size)
  prove 0.0 <= spare <= 1.0
  fresh = (1.0 - chosen.drift) / (1.0 + chosen.drift)
  prove not (fresh > 1.0)
  evidence = lead * spare * fresh
  proof discount_never_adds(lead * spare, fresh)
  if evidence >= 10.0 { return :strong }
  if evidence >= 6.0 { return :moderate }
  if evidence >= 2.0 { return :weak }
  :inconclusive
}

// The claims above are written in terms of these definitions, which are never compiled.

pub spec fn is_right_choice(choice: Choice?, fits: [Fit]) -> Bool {
  is_lowest_accepted(choice, fits)
    and if choice is some(chosen) {
      is_first_of_a_tie(chosen, fits)
        and has_right_rival(chosen, fits)
        and has_right_support(chosen, fits)
        and is_not_overstated(chosen, fits)
        and has_right_mixture_support(chosen, fits)
        and is_mixture_not_overstated(chosen, fits)
    }
}

spec fn is_lowest_accepted(choice: Choice?, fits: [Fit]) -> Bool {
  chosen = choice else return every fit in fits { fit.rejection is not none }
  (any fit in fits {
    fit.rejection is none and is_scored(fit, chosen.mechanism, chosen.score)
  })
    and every fit in fits {
      if fit.rejection is none { fit.solution is some(found) and chosen.score <= found.score }
    }
}

spec fn is_first_of_a_tie(chosen: Choice, fits: [Fit]) -> Bool {
  any at, fit in fits {
    is_scored(fit, chosen.mechanism, chosen.score) and every earlier in fits[..at] {
      if earlier.rejection is none {
        earlier.solution is some(found) and found.score > chosen.score
      }
    }
  }
}

// The rival is the lowest-scoring law that counts against the choice, whether or not it was
// accepted.
spec fn has_right_rival(chosen: Choice, fits: [Fit]) -> Bool {
  rival = chosen.rival
    else return chosen.support == :inconclusive
      and every fit in fits { not counts_against(fit, chosen) }

  any fit in fits {
    fit.mechanism == rival.mechanism
      and counts_against(fit, chosen)
      and fit.solution is some(found)
      and identical(rival.lead, found.score - chosen.score)
      and others_score_at_least(found.score, chosen, fits)
  }
}

// Every other law with a finite score counts, except a combined one that contains the choice and
// doesn't score lower.
spec fn counts_against(fit: Fit, chosen: Choice) -> Bool {
  fit.mechanism != chosen.mechanism
    and fit.solution is some(found)
    and found.score.is_finite()
    and not (is_part_of(chosen.mechanism, fit.mechanism) and found.score >= chosen.score)
}

spec fn others_score_at_least(score: F64, chosen: Choice, fits: [Fit]) -> Bool {
  every fit in fits {
    if counts_against(fit, chosen) { fit.solution is some(found) and found.score >= score }
  }
}

// A choice reports its own fit's drift and missed start, and its support is graded with those.
spec fn has_right_support(chosen: Choice, fits: [Fit]) -> Bool {
  any fit in fits {
    fit.mechanism == chosen.mechanism
      and fit.solution is some(found)
      and identical(chosen.drift, found.drift)
      and chosen.missed_start == found.missed_start
      and if chosen.rival is some(rival) {
        follows_table_of_grades(chosen.support, rival.lead, found)
          and is_earned_without_warnings(chosen.support, rival.lead, found)
      }
  }
}

// This is README.md's table of grades, for the support and the mixture support alike.
spec fn follows_table_of_grades(support: Support, lead: F64, best: Solution) -> Bool {
  if best.missed_start or lead <= 0.0 { return support == :inconclusive }
  is_grade_of(support, lead * spare_fraction(best) * ((1.0 - best.drift) / (1.0 + best.drift)))
}

spec fn spare_fraction(found: Solution) -> F64 {
  F64(found.degrees_of_freedom) / F64(found.residuals.size)
}

spec fn is_grade_of(support: Support, evidence: F64) -> Bool {
  match support {
    :inconclusive => not (evidence >= 2.0)
    :weak => 2.0 <= evidence < 6.0
    :moderate => 6.0 <= evidence < 10.0
    :strong => 10.0 <= evidence
  }
}

// The table only restates the formula, and would still hold if the drift's discount raised a grade,
// as a negative drift would. This rules that out without the formula: the lead and the spare points
// alone are enough for the grade.
spec fn is_earned_without_warnings(support: Support, lead: F64, best: Solution) -> Bool {
  support == :inconclusive or lead * spare_fraction(best) >= least_lead(support)
}

// This is the harm to rule out, however the grades are worked out: a choice is said to have support
// while another law, even a rejected one, fits about as well or better. A combined law that
// contains the choice may fit as well, but still not better.
spec fn is_not_overstated(chosen: Choice, fits: [Fit]) -> Bool {
  chosen.support == :inconclusive or every fit in fits {
    if fit.mechanism != chosen.mechanism
        and fit.solution is some(found)
        and found.score.is_finite() {
      if is_part_of(chosen.mechanism, fit.mechanism) {
        found.score >= chosen.score
      } else {
        is_behind(found.score, chosen.score, chosen.support)
      }
    }
  }
}

spec fn has_right_mixture_support(chosen: Choice, fits: [Fit]) -> Bool {
  any fit in fits {
    is_scored(fit, chosen.mechanism, chosen.score)
      and fit.solution is some(found)
      and is_mixture_support_of(chosen.mixture_support, fit.mechanism, found, fits)
  }
}

// The mixture support is the lead over the single law with the lowest finite score, and is graded
// just as the lead over the rival is.
spec fn is_mixture_support_of(
  reported: MixtureSupport?,
  law: Mechanism,
  best: Solution,
  fits: [Fit],
) -> Bool {
  mixture = reported
    else return not law.is_combined()
      or every fit in fits { fit.mechanism.is_combined() or not has_score(fit) }
  law.is_combined()
    and not mixture.single.is_combined()
    and follows_table_of_grades(mixture.support, mixture.lead, best)
    and is_earned_without_warnings(mixture.support, mixture.lead, best)
    and any fit in fits {
      fit.mechanism == mixture.single
        and fit.solution is some(found)
        and found.score.is_finite()
        and identical(mixture.lead, found.score - best.score)
        and singles_score_at_least(found.score, fits)
    }
}

spec fn singles_score_at_least(score: F64, fits: [Fit]) -> Bool {
  every fit in fits {
    if not fit.mechanism.is_combined() and has_score(fit) {
      fit.solution is some(found) and found.score >= score
    }
  }
}

// This is the other harm to rule out: a membrane gets two cleanings, while one mechanism explains
// the run about as well or better.
spec fn is_mixture_not_overstated(chosen: Choice, fits: [Fit]) -> Bool {
  mixture = chosen.mixture_support else return true
  mixture.support == :inconclusive or every fit in fits {
    if not fit.mechanism.is_combined() and fit.solution is some(found) and found.score.is_finite() {
      is_behind(found.score, chosen.score, mixture.support)
    }
  }
}

spec fn is_behind(score: F64, chosen_score: F64, support: Support) -> Bool {
  score > chosen_score and score - chosen_score >= least_lead(support)
}

spec fn least_lead(support: Support) -> F64 {
  match support {
    :inconclusive => -F64.infinity()
    :weak => 2.0
    :moderate => 6.0
    :strong => 10.0
  }
}

spec fn has_score(fit: Fit) -> Bool { fit.solution is some(found) and found.score.is_finite() }

spec fn is_scored(fit: Fit, mechanism: Mechanism, score: F64) -> Bool {
  fit.mechanism == mechanism and fit.solution is some(found) and found.score == score
}

// Rounding can't make a discounted amount larger than it was.
proof fn discount_never_adds(amount: F64, factor: F64) {
  claim if not (amount < 0.0) and not (factor > 1.0) { not (amount * factor > amount) }
}
