// The headings and facts that several pages are made of.
import extra/term_ui as ui
import extra/tui { Style }

pub fn heading(title: Str) {
  ui.label(title, style: Style { bold: true, underline: true })
}

// A line with a name at its left, and a value at its right.
pub fn fact(name: Str, value: Str, is_bad: Bool = false) {
  ui.row(() => {
    ui.label(name, width: :fill)
    ui.label(value, style: Style { color: if is_bad { :red } else { :usual }, bold: true })
  })
}
