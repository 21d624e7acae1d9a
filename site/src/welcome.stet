// What a visitor sees: what the app is for, and the form to sign in.
import ./hoof { HoofPrint }
import ./sign_in { SignInForm }

pub view Welcome() {
  <main class="welcome">
    <section class="pitch">
      <HoofPrint/>
      <p class="name">"Which Pen Hurts Feet"</p>
      <p>"Today's sore foot was hurt weeks ago. Find out where she was standing."</p>
      <ol>
        <li>"The farmer notes when cows change pens."</li>
        <li>"The trimmer records each foot at the chute."</li>
        <li>"Every new problem is traced to the pen she lived in back then."</li>
      </ol>
    </section>
    <SignInForm/>
  </main>
}
