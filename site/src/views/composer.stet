// The dialog in which the player writes a message.
import widgets/dialog
import ../rules/message { most_words }
import ../state/composer
import ../state/easel

pub view Composer() {
  // A tap outside it, as to put a phone's keyboard away, doesn't lose what's been written.
  <dialog.AlertDialog class="composer" aria-label="Your message" on.close={composer.close()}>
    <h2>"A message in {easel.sheet.title}"</h2>
    <label for="message">"Your words"</label>
    <textarea
      id="message"
      rows="3"
      placeholder="Happy birthday, Dad!"
      aria-describedby="message-hint message-refusal"
      aria-invalid={composer.proposal is :refused(_)}
      autofocus
      value={composer.text}
      on.input={composer.write(value)}
      on.blur={composer.settle()}
    ></textarea>
    <small id="message-hint">
      "Up to {most_words} words, listed or not. "
      if easel.sheet.message.is_empty() {
        "The machine puts them where they suit the picture best."
      } else {
        "To remove the message, leave this empty."
      }
    </small>
    <p id="message-refusal" class="danger" role="status">
      if composer.is_overtaken {
        "Another tab has changed the sheet in hand, so nothing was done. Check the figures again."
      } else if composer.proposal is :refused(reason) {
        {reason}
      }
    </p>
    <Forecast/>
    <footer>
      <button on.click={composer.close()}>"Cancel"</button>
      <button
        class="primary"
        disabled={not composer.is_settled or composer.proposal is :refused(_)}
        on.click={composer.confirm()}
      >
        "Confirm"
      </button>
    </footer>
  </dialog.AlertDialog>
}

view Forecast() {
  <dl class="forecast" aria-busy={not composer.is_settled}>
    <Figure label="The machine’s error without it" number={composer.forecast.without}/>
    <Figure label="The machine’s error with it" number={composer.forecast.with_it}/>
    <Figure label="Your typed words that it replaces" number={composer.forecast.replaced}/>
  </dl>
}

view Figure(label: Str, number: Int?) {
  <div>
    <dt>{label}</dt>
    <dd>
      if number is some(known) { "{known}" } else { "–" }
    </dd>
  </div>
}
