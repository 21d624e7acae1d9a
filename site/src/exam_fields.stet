// The fields of an examination. One tap marks one problem on one foot, or that it wasn't lifted.
import editing { Draft }
import locale
import ../../share/hooves { Finding, Foot }
import ../../src/chute { KnownCow, LastTime }
import ../../src/examinations { ExamDetails, Findings }
import ../../src/kinds { ListedKind }
import ../../src/same_cow
import ./form_parts { Field }
import ./same_cow_offer { SameCowOffer }

// `id` is the tag's field's. If this corrects an examination, `corrected` is its cow's id.
pub view ExamFields(
  id: HtmlName,
  farm: Text,
  visit: Text,
  known_kinds: List<ListedKind>,
  corrected: Text? = none,
  edit exam: Draft<ExamDetails>,
) {
  live tag = @exam.tag.text().trim()
  live answer = Server.chute.look_up(farm, visit, @tag, corrected)
  live last_findings = if @answer is some(some(cow)) { cow.last_time?.findings else [] } else { [] }
  live findings = @exam.findings.value() else []
  live not_lifted = @exam.not_lifted.value() else []
  live lame_feet = @findings.map(finding => finding.foot)

  // A retired kind's row comes and goes with the cow, and mustn't push the others down.
  live retired_last = known_kinds.sorted_by(kind => kind.details.is_retired)

  fn mark(finding: Finding, is_there: Bool) {
    var marked = @findings.filter(other => other != finding)
    if is_there { marked.push(finding) }
    @exam.findings.set(Findings.of(marked) else return)
    if is_there { lift(finding.foot) }
  }

  fn lift(foot: Foot) {
    @exam.not_lifted.set(@not_lifted.filter(other => other != foot))
  }

  fn leave_down(feet: [Foot]) {
    sound = feet.filter(foot => not @lame_feet.has(foot))
    @exam.not_lifted.set(hooves.in_order(@not_lifted + sound))
  }

  <div class="which-cow">
    // Enter mustn't send the form, or closing a phone's keyboard would save a lame cow as sound.
    <Field
      id={id}
      label="Cow's tag"
      class="tag-field"
      autocomplete="off"
      enterkeyhint="done"
      required
      value={edit @exam.tag}
      on.keydown.enter={
        event.prevent_default()
        Window.focus("{id}-feet")
      }
    />
    <div class="about" role="status">
      if not @tag.is_empty() and @answer is some(found) {
        <AboutCow cow={found}/>
      }
      if not @tag.is_empty() and corrected is none {
        <EarlierWearer farm={farm} visit={visit} tag={@tag}/>
      }
    </div>
  </div>
  <div id="{id}-feet" class="feet" role="group" aria-label="Problems on each foot" tabindex="-1">
    <button type="button" class="hinds-only" on.click={leave_down([:left_front, :right_front])}>
      "Hinds only"
    </button>
    for foot in Foot.all key foot { <abbr title={foot.label}>{foot.initials}</abbr> }
    <div
      class="lifting"
      role="group"
      aria-label="Feet"
      tabindex="-1"
      form-part={edit @exam.not_lifted}
    >
      <span class="kind">"Not lifted"</span>
      for foot in Foot.all key foot {
        is_down = @not_lifted.has(foot)

        // Two people's corrections can leave a foot with both marks, so this can always come off.
        <button
          type="button"
          class="plain lift"
          aria-label="Not lifted, {foot.label.lower_ascii()}"
          aria-pressed={is_down}
          disabled={@lame_feet.has(foot) and not is_down}
          on.click={if is_down { lift(foot) } else { leave_down([foot]) }}
        >
          if is_down { "✕" }
        </button>
      }
    </div>
    for kind in @retired_last
        if hooves.is_offered(kind.id, not kind.details.is_retired, @findings + @last_findings) {
      <span class="kind">{kind.details.name}</span>
      for foot in Foot.all key foot {
        finding = Finding { kind_id: kind.id, foot }
        <FootButton
          label="{kind.details.name}, {foot.label.lower_ascii()}"
          is_marked={@findings.has(finding)}
          was_there={@last_findings.has(finding)}
          on.mark={mark(finding, value)}
        />
      }
    }
  </div>
  <Field label="Treatment or note" autocomplete="off" value={edit @exam.note}/>
}

view FootButton(label: Str, is_marked: Bool, was_there: Bool, on.mark: Bool) {
  <button
    type="button"
    class="plain foot"
    class.was-there={was_there}
    aria-label={label}
    aria-description={if was_there { "She had this last time." }}
    aria-pressed={is_marked}
    on.click={on.mark(not is_marked)}
  >
    if is_marked and was_there { "Still" } else if is_marked { "✓" } else if was_there { "Had" }
  </button>
}

view AboutCow(cow: KnownCow?) {
  match cow {
    none => <p class="warning">"She isn't in the herd list. Saving will add her."</p>
    some(known) if known.is_recorded => {
      <p class="danger">"She's already recorded at this visit."</p>
    }
    some(known) => {
      <p>
        if known.pen is some(pen) { "In {pen}. " } else { "No known pen. " }
        if known.last_time is some(last) { "{in_words(last)}" } else { "This is her first exam." }
      </p>
    }
  }
}

view EarlierWearer(farm: Text, visit: Text, tag: Text) {
  live answer = Server.same_cow.at_chute(farm, visit, tag)

  if @answer is some(some(offer)) { <SameCowOffer farm={farm} offer={offer}/> }
}

fn in_words(last: LastTime) -> Text {
  count = last.findings.size
  found = if count == 0 { "Sound" } else { count.with_noun("problem", "problems") }
  "{found} on {locale.date(last.date)}. {last.note}".trim()
}
