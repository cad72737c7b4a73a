// What a visitor sees: the idea of the app, beside the form to sign in.
import ./hand_drawing { HandDrawing }
import ./sign_in { SignInForm }

pub view Welcome() {
  <main class="welcome">
    <div class="stack">
      <div class="hands">
        <HandDrawing hand={:left} is_chipped={true}/>
        <HandDrawing hand={:right}/>
      </div>
      <h1>"Left Hand, Right Hand"</h1>
      <p class="muted">
        "Wear a different top coat on each hand, and tell us when each one chips. When you're done, we'll show you which was which."
      </p>
    </div>
    <SignInForm/>
  </main>
}
