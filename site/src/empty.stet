// Takes the place of a list that has nothing in it, and says what to do next.
import ./hoof { HoofPrint }

pub view Empty(title: Str, children: view()) {
  <div class="empty">
    <HoofPrint/>
    <h2>{title}</h2>
    children()
  </div>
}
