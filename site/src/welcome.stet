// What a visitor sees before they sign in.
import ../../share/dye { Dye }
import ./how_to_play { Steps }
import ./sign_in { SignInForm }
import ./vat_views { Tub }

pub view Welcome() {
  <main class="welcome">
    <div class="stack">
      <div class="tubs">
        <Tub bath={Dye { red: 150 }} heat={:warm}/>
        <Tub bath={Dye { red: 10, yellow: 130 }} heat={:hot}/>
        <Tub bath={Dye { blue: 150 }} heat={:cool}/>
      </div>
      <h1>"The Shared Dye Vats"</h1>
      <p>"Dye cloth to order in common vats. Every dip changes the bath for whoever comes next."</p>
      <div class="wide-only"><Steps/></div>
    </div>
    <SignInForm/>
  </main>
}
