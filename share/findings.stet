// What a report says, as it's saved and as it's typed.
import unicode
import ./journey { PerStep, Step, Verdict, per_step }
import ./software { Software }

pub type Remark = Text where it.char_count() <= 1_000, "Keep this to 1,000 characters."

// How one step went. `note` and `workaround` may be empty.
pub data Finding { verdict: Verdict, note: Remark = "", workaround: Remark = "" }

// One of only spaces and invisible characters counts as none.
pub fn Finding.has_workaround(self) -> Bool {
  not unicode.trim_where(@workaround, is_unseen).is_empty()
}

// A way round is a workaround for a step that's impossible. One from someone who found the step
// easy or awkward was for some other trouble.
pub fn Finding.gives_way_round(self) -> Bool { @verdict is :impossible and @has_workaround() }

// Unicode's list of invisible characters leaves out the controls, the blank braille cell, and the
// marks round an annotation.
fn is_unseen(char: Char) -> Bool {
  char.is_space()
    or unicode.is_default_ignorable(char)
    or char is '\u{0}'..='\u{1f}' | '\u{7f}'..='\u{9f}' | '\u{2800}' | '\u{fff9}'..='\u{fffb}'
}

// A step that wasn't tried has none.
pub type Findings = PerStep<Finding?>

pub fn rates_a_step(findings: Findings) -> Bool {
  claim result
    != (findings == Findings { search: none, product: none, basket: none, payment: none })

  Step.all.any(step => findings.at(step) is not none)
}

// One step's part of the report form. It holds its text even while no verdict is chosen.
pub data Answer { verdict: Verdict? = none, note: Remark = "", workaround: Remark = "" }

pub data Answers { software: Software, steps: PerStep<Answer> }

pub fn Answers.new(software: Software, findings: Findings) -> Answers {
  steps = per_step(step => {
    Finding { verdict, note, workaround } = findings.at(step) else return Answer {}
    Answer { verdict, note, workaround }
  })

  Answers { software, steps }
}

pub fn Answers.findings(self) -> Findings {
  claim every step: Step { result.at(step)?.verdict == @steps.at(step).verdict }

  per_step(step => @steps.at(step).finding())
}

fn Answer.finding(self) -> Finding? {
  Finding { verdict: try @verdict, note: trimmed(@note), workaround: trimmed(@workaround) }
}

fn trimmed(remark: Remark) -> Remark {
  Remark.of(unicode.trim(remark)) else panic("trimming adds nothing")
}
