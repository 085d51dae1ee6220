// The verdicts that `audit` and `design` print, one for each kind of mistake.
import ./audit { is_caught, weaknesses }
import ./concerns { Concerns }
import ./console { Answer, Limit, stdout_lines }
import ./mistakes { Kind }
import ./report
import ./scheme { Scheme }

pub fn print_verdicts(scheme: Scheme, concerns: Concerns, limit: Limit) -> Answer {
  claim (result == :yes) == catches_all(scheme, concerns)

  // Each kind gets its own true verdict, in order.
  claim stdout_lines().size == concerns.kinds.size,
    every at, kind in concerns.kinds {
      report.tells_truth(scheme, concerns.look_alikes, kind, stdout_lines()[at])
    }

  var answer = Answer.yes
  for kind in concerns.kinds {
    verdict = report.verdict(scheme, concerns.look_alikes, kind, limit)
    if not verdict.is_caught { answer = :no }
    Console.print(verdict.text)
  }

  answer
}

pub spec fn catches_all(scheme: Scheme, concerns: Concerns) -> Bool {
  every kind in concerns.kinds { is_caught(scheme, concerns.look_alikes, kind) }
}

// The designer has to hear that one wrong character can pass, even without having asked.
pub fn with_missed_single(scheme: Scheme, take concerns: Concerns) -> Concerns {
  claim result.look_alikes == old concerns.look_alikes
  claim if (old concerns.kinds).has(:single) or is_caught(scheme, result.look_alikes, :single) {
    result.kinds == old concerns.kinds
  } else {
    result.kinds == old concerns.kinds + [Kind.single]
  }

  if not weaknesses(scheme, concerns.look_alikes, :single, 1).is_empty() {
    concerns.kinds.push_unique(:single)
  }

  concerns
}
