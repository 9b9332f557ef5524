// The colors that mean the same on every page.
import extra/tui { Style }
import ./answers { Answer }

pub const danger = Style { color: :red, bold: true }
pub const caution = Style { color: :yellow, bold: true }
pub const doubt = Style { color: :magenta, bold: true }
pub const safe = Style { color: :green }

pub table of_answer(answer: Answer) -> Style {
  :contains                   => danger
  :may_contain                => caution
  :may_or_unknown or :unknown => doubt
  :free                       => safe
}
