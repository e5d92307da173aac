// What a visitor sees.
import ./sign_in { SignInForm }

pub view Welcome() {
  <main>
    <div class="stack">
      <div class="doors" aria-hidden="true">
        for door in 0..5 key door { <span class.lit={door == 3}></span> }
      </div>
      <h1>"Ask the Right Resident"</h1>
      <p>
        "Whoever opens the door is often the one who stays home most. Our survey of Delhi's smoke and dust draws one adult in each household, and goes back until it reaches them."
      </p>
    </div>
    <SignInForm/>
  </main>
}
