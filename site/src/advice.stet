// What the trimmer wrote for the farmer at a visit, if anything.

pub view Advice(text: Str) {
  if not text.is_blank() {
    <blockquote class="advice"><strong>"Trimmer's advice"</strong>{text}</blockquote>
  }
}
