// Says why a cow who has been examined before can have a problem that counts as "First exam".
import locale
import ../../src/tracing { KindChoice }

pub view FirstExamNotes(newly_covered: List<KindChoice>, has_newly_lifted_case: Bool) {
  if not newly_covered.is_empty() {
    <p class="alert newly-covered">
      "Some cows' previous exam didn't look for {locale.list(newly_covered.map(kind => kind.name))}. Such a case may be old, so it counts as “First exam”. For that problem, the test for a pen that stands out leaves their exam out."
    </p>
  }
  if has_newly_lifted_case {
    <p class="alert newly-lifted">
      "Some problems are on a foot that wasn't lifted at the cow's previous exam. Such a case may be old, so it counts as “First exam”."
    </p>
  }
}
