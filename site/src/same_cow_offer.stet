// Tells the trimmer that a tag had an earlier wearer, and lets them say that she never left.
import calls { Seen }
import locale
import widgets/dialog
import ../../src/same_cow { Offer }

pub view SameCowOffer(farm: Text, offer: Offer) {
  fn join() {
    // allow(unchecked-edit): The question shows this offer, and the server refuses it if it's stale.
    seen = Seen.of(offer)
    is_sure = await dialog.confirm(
      "Is this the cow {offer.tag} who was said to have left on {locale.date(offer.left_on)}?",
      detail: "That leaving will be removed, and one cow will have all the moves and examinations of both. This can't be undone.",
      accept: "Join them",
      is_destructive: true,
    )

    if is_sure { await Server.same_cow.join(farm, seen) }
  }

  <p class="same-cow">
    "A cow {offer.tag} left on {locale.date(offer.left_on)}. "
    <button type="button" class="small" on.click={await join()}>"Same cow"</button>
  </p>
}
