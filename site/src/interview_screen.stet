// The questions, to read aloud on the doorstep in English or in Hindi.
import drafts
import editing { Draft }
import page
import router
import widgets/toasts
import ../../share/questions { Answer, Question }
import ../../src/doorstep
import ../../src/interviews { Response }
import ./layout { Shell }
import ./unfinished { EraseOnceEnded }

// This is at the top of the file so that it lasts from one interview to the next.
var is_hindi = false

// This is the address below, for links, and for finding the drafts that are kept under it.
pub fn address_for(id: Str) -> Href { "/households/{id}/interview" }

view InterviewScreen(id: Text) at "/households/{id}/interview" in Shell {
  live home = await Server.doorstep.show(id)

  // When data from the server takes a form away, Stet rescues its text in the notice "This page has
  // changed… You had typed: …", which stays even on other screens. It would quote the comment of a
  // household that has just declined. A form that our own code hides counts as cancelled, and gets
  // no notice. So the form goes by this copy of the status.
  var shown_status = @home.standing.status

  task show_new_status {
    restart on @home.standing.status

    // Waiting makes this a change of its own, after the one that brought the server's data.
    await sleep(0ms)
    @shown_status = @home.standing.status
  }

  <title>"Interview at {@home.place.address}"</title>
  <EraseOnceEnded home={@home}/>
  <div class="stack interview">
    <a href="/households/{id}">"← {@home.place.address}"</a>
    if @shown_status is :interviewed | :declined | :not_a_home {
      <p class="alert">"This household has been {@shown_status.closed_as()}."</p>
    } else if @home.drawn is some(drawn) {
      <div class="row">
        <h1>"Interview {drawn.person}"</h1>
        <div class="segmented end" role="group" aria-label="Language">
          <button aria-pressed={not @is_hindi} on.click={@is_hindi = false}>"English"</button>
          <button aria-pressed={@is_hindi} on.click={@is_hindi = true}>"Hindi"</button>
        </div>
      </div>
      <InterviewForm id={id} person={drawn.person}/>
    } else {
      <p class="alert">"List the adults and draw one first."</p>
    }
  </div>
}

// The answers are kept as a draft until they're saved. Consent isn't, so it's asked for again.
view InterviewForm(id: Text, person: Text) {
  var draft = Draft<Response>.blank().preset((edit blank) => {
    for question in Question.all { blank.answers.add().question.set(question) }
  })

  // A new key empties the consent box, which Stet would otherwise tick again after a reload or
  // Back.
  var consent_key = page.uuid()

  // This view doesn't start afresh when someone signs in again over it, or when Back returns to a
  // page that the browser kept whole. So the key also changes with the session, and on leaving.
  task renew_consent_key {
    restart on Server.session_ended

    loop {
      @consent_key = page.uuid()
      await Window.wait_for(["pagehide"])
    }
  }

  <form
    edits={edit @draft}
    key={id}
    on.submit={
      await Server.interviews.save(id, person, form)
      toasts.show("{person}'s answers have been saved.", kind: :success)
      router.replace("/households/{id}")
    }
  >
    <drafts.Autosave name="interview"/>
    <div class="card stack consent">
      <p>
        <Spoken
          english="We're volunteers with a clean air campaign. May we ask you six questions about smoke and dust? Our coordinators will see your answers, with your address. You can skip any question, or stop at any time."
          hindi="हम साफ़ हवा अभियान के स्वयंसेवक हैं। क्या हम आपसे धुएँ और धूल के बारे में छह सवाल पूछ सकते हैं? हमारे संयोजक आपके जवाब आपके पते के साथ देखेंगे। आप कोई भी सवाल छोड़ सकते हैं, या कभी भी रुक सकते हैं।"
        />
      </p>
      <div class="choices">
        <label>
          <input type="checkbox" name="has_agreed" required key={@consent_key}/>
          "I'm speaking to {person}, who agrees"
        </label>
      </div>
    </div>
    for i, question in Question.all key question {
      <QuestionCard position={i} question={question} answer={edit @draft.answers[i]}/>
    }
    <label class="card">
      <Spoken
        english="Is there anything else you'd like to tell us?"
        hindi="क्या आप कुछ और बताना चाहेंगे?"
      />
      <textarea value={edit @draft.comment} rows="3" maxlength="300"></textarea>
    </label>
    <div class="actions"><button class="primary">"Save answers"</button></div>
  </form>
}

view QuestionCard(position: Int, question: Question, edit answer: Draft<Answer>) {
  <div class="card">
    <fieldset class="choices" name="answers[{position}].choice">
      <legend>"{position + 1}. "<Spoken english={question.english} hindi={question.hindi}/></legend>
      for choice in question.choices() {
        <label>
          <input
            type="radio"
            name="answers[{position}].choice"
            value={choice.name}
            checked={edit @answer.choice}
            required
          />
          <Spoken english={choice.english} hindi={choice.hindi}/>
        </label>
      }
    </fieldset>
  </div>
}

view Spoken(english: Str, hindi: Str) {
  if @is_hindi { <span lang="hi">{hindi}</span> } else { <span>{english}</span> }
}
