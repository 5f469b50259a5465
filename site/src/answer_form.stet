// Where an officer accepts or objects. Either one sends back the closures that they were shown.
import calls
import icons { Icon }
import widgets/toasts
import ../../src/answers { Question }

pub view AnswerForm(question: Question, has_accepted: Bool) {
  live decision = calls.deciding_on(question)
  var is_objecting = false

  if @is_objecting {
    <form
      class="answer"
      on.submit={
        await Server.answers.object(@decision.seen, form)
        toasts.show("Your objection has been sent to the organizers.")
        @is_objecting = false
      }
    >
      <div>
        <label>
          "Why do you object?"
          <textarea name="reason" rows="3" required autofocus></textarea>
        </label>
        <small class="muted">
          "Only the organizers and your district's officers can read this."
        </small>
      </div>
      if question.standing is :agreed {
        <p class="warning">
          "This takes back your acceptance, and your streets leave the public schedule."
        </p>
      } else if has_accepted {
        <label>
          <input type="checkbox" name="takes_back"/>
          "Also take back the times that we accepted before"
        </label>
      }
      <footer>
        <button class="danger">"Send objection"</button>
        <button type="button" on.click={@is_objecting = false}>"Cancel"</button>
      </footer>
    </form>
  } else {
    <div class="answer row">
      if question.standing is not :agreed {
        <button class="primary" on.click={await Server.answers.accept(@decision.seen)}>
          <Icon name={icons.check}/>"Accept these closures"
        </button>
      }
      <button on.click={@is_objecting = true}>
        if question.standing is :objected { "Change the objection" } else { "Object" }
      </button>
    </div>
  }
}
