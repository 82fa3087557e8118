// What a visitor sees before they sign in.
import ./sign_in { SignInForm }

pub view Welcome() {
  <main class="welcome">
    <div class="stack">
      <h1>"The Shared Dye Vats"</h1>
      <p>"Dye cloth to order in common vats. Every dip changes the bath for whoever comes next."</p>
    </div>
    <SignInForm/>
  </main>
}
