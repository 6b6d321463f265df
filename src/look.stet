// The styles, widths and notation that the screens share. Nothing is shown by color alone.
import extra/term_ui as ui
import extra/tui { Style }
import ./agenda { BillId, Clause, Funding, bill_count }

pub const plain = Style {}
pub const strong = Style { bold: true }
pub const muted = Style { dim: true }
pub const good = Style { color: :green }
pub const bad = Style { color: :red }
pub const warning = Style { color: :yellow }
pub const accent = Style { color: :cyan, bold: true }

pub const numerals: [Str; bill_count] = ["I", "II", "III"]

// Each bill has one column, which runs down through the clauses and the votes.
pub const bills_start = 18
pub const bill_width = 5

pub fn cell(text: Str, width: Size, style: Style = plain, align: ui.Align = :left) {
  ui.label(text, style: style, align: align, width: :fixed(width))
}

pub fn bill_headings(current: BillId) {
  for at, numeral in numerals {
    cell(
      numeral,
      bill_width,
      if at == current { Style { ..accent, reverse: true } } else { strong },
      :center,
    )
  }
}

pub fn signed(amount: Int) -> Text {
  if amount > 0 { "+{amount}" } else { "{amount}" }
}

pub fn style_of_sign(amount: Int) -> Style {
  if amount > 0 { good } else if amount < 0 { bad } else { muted }
}

pub fn initial(clause: Clause) -> Str { clause.title.first_bytes(1) }

pub table coins(funding: Funding) -> Str {
  :lean   => " $ "
  :fair   => "$$ "
  :lavish => "$$$"
}
