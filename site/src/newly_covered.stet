// Says why a cow who has been examined before can have a problem that counts as "First exam".
import locale
import ../../src/tracing { KindChoice }

pub view NewlyCovered(kinds: List<KindChoice>) {
  if not kinds.is_empty() {
    <p class="alert newly-covered">
      "Some cows' previous exam didn't look for {locale.list(kinds.map(kind => kind.name))}. Such a case may be old, so it counts as “First exam”. For that problem, the test for a pen that stands out leaves their exam out."
    </p>
  }
}

pub view NewlyLifted() {
  <p class="alert newly-lifted">
    "Some problems are on a foot that wasn't lifted at the cow's previous exam. Such a case may be old, so it counts as “First exam”."
  </p>
}
