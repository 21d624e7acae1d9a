// What a pen's checks say about one change to it, with a row for each kind of problem.
import locale
import time { Date }
import extra/data_table { column }
import ../../share/checks { Checks, Verdict }
import ../../src/change_report { ListedChange }
import ./table_footer { TableFooter }
import ./words { hits_in_words }

pub view ChangeEffects(change: ListedChange) {
  live columns = [
    column("kind", "Problem", has_data: false),
    column("verdict", "Result", cell_class: "card-top", has_data: false),
    column("before", "Before", has_data: false),
    column("after", "After", has_data: false),
    column("others_before", "Other pens before", has_data: false),
    column("others_after", "Other pens after", has_data: false),
  ]
  live table = data_table.table(change.effects, it => it.kind.id, @columns)

  if change.effects.is_empty() {
    <p class="muted no-effects">
      "No new case points to this pen on either side of it."
      if change.counts_from is some(day) { " {counting_from(day)} at the earliest." }
    </p>
  } else {
    <data_table.Table
      table={@table}
      label="Around {locale.date(change.details.date)}"
      class="in-pane"
    >
      view cell(effect, field) {
        match field {
          "kind" => "{effect.kind.name}"
          "verdict" => <span class="badge {tone(effect.verdict)}">{effect.verdict.label}</span>
          "before" => "{side_in_words(effect.before.here)}"
          "after" => {
            "{side_in_words(effect.after.here)}"
            if effect.counts_from is some(day) { " " <small>{counting_from(day)}</small> }
          }
          "others_before" => <span class="muted">{side_in_words(effect.before.others)}</span>
          else => <span class="muted">{side_in_words(effect.after.others)}</span>
        }
      }
    </data_table.Table>
    <TableFooter table={@table}/>
  }
}

table tone(verdict: Verdict) -> Literal {
  :fewer => "success"
  :more  => "danger"
  else   => ""
}

fn side_in_words(checks: Checks) -> Text {
  if checks.total == 0 { "No checks" } else { hits_in_words(checks) }
}

fn counting_from(day: Date) -> Text { "Examinations count from {locale.date(day)}" }
