// The "What next?" button, and its answer.
import ../coach
import ../words

pub view NextStep() {
  live text = if coach.is_thinking {
    "Thinking…"
  } else {
    coach.answer.map(it => words.reply(it)) else ""
  }

  <button id="what-next" disabled={not coach.can_ask} on.click={coach.ask()}>"What next?"</button>

  // It's there even with nothing to say, so that a screen reader hears the answer come.
  <div class={if @text.is_empty() { "sr-only" } else { "answer" }}>
    <p role="status">{@text}</p>
    if coach.answer?.step is not none {
      <button
        on.click={
          Window.focus("what-next")
          coach.take_step()
        }
      >
        "Do it"
      </button>
    }
  </div>
}
