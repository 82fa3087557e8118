// The rules of the game, as a newcomer needs them.
import icons { Icon }
import widgets/dialog

pub view Steps() {
  <ol class="steps">
    <li>
      <b>"Take a cloth for an order."</b>
      " Each asks for so much red, yellow and blue, give or take a few units."
    </li>
    <li>
      <b>"Dip it."</b>
      " It draws a share of everything in the vat, and more the longer you leave it. Dye never comes out again, so go gently."
    </li>
    <li>
      <b>"Top up the vats."</b>
      " Your allowance is limited, and anyone can draw what you pour. If a bath changes after you've looked, your dip is refused."
    </li>
    <li>
      <b>"Hand it in when it matches,"</b>
      " before others fill the order. Whoever has the most coins at closing wins."
    </li>
  </ol>
}

view TurnRules() {
  <section class="turn-rules">
    <h3>"Where turns are taken"</h3>
    <p>
      <b>"Queue for a vat."</b>
      " Only whoever is at the front can top up or dip there. Your turn ends when you dip, leave or run out of time, so set your minutes while you wait. Joining another queue leaves the first."
    </p>
    <p>
      <b>"Your cloth reserves room in its order,"</b>
      " so nobody can fill it before you. You have one cloth in hand at a time. If it gets too dark or its order is withdrawn, it loses its reservation. Move it to an order with room then, or scrap it."
    </p>
  </section>
}

pub view HowToPlayButton() {
  var is_open = false

  <button class="ghost small" aria-label="How to play" on.click={@is_open = true}>
    <Icon name={icons.circle_question_mark}/>
    <span class="wide-only">"How to play"</span>
  </button>
  if @is_open {
    <dialog.Dialog aria-label="The rules" class="form-dialog" on.close={@is_open = false}>
      <h2>"How to play"</h2>
      <Steps/>
      <TurnRules/>
      <footer><button class="primary" on.click={@is_open = false}>"Got it"</button></footer>
    </dialog.Dialog>
  }
}
