// What a review of the plan has to say, in the form that the page shows it.
import ./geometry { Rect }

pub type MarkKind = gap | step | join | misfit

// Something to draw over the plan.
pub data Mark { kind: MarkKind, rect: Rect, label: Text = "" }

// What a finding is about, for those that the page may be able to mend.
pub type Subject = gap(Rect) | step | hips(sleeper: Int) | other

pub data Finding { text: Text, marks: List<Mark> = [], subject: Subject = :other }

// A check is `idle` when there's nothing to check, such as hips with no sleepers.
pub type Verdict = good | bad | idle

pub data Check {
  title: Text,
  verdict: Verdict,
  notes: List<Text> = [],
  findings: List<Finding> = [],
}

pub fn verdict_of(findings: [Finding]) -> Verdict {
  if findings.is_empty() { :good } else { :bad }
}
