// How dark each letter is, and a reminder of the rules and the keys.
import ../rules/ink { darkest }
import ../rules/vocabulary
import ./letters { Letters }

pub view LetterKey() {
  <section aria-label="How dark each letter is">
    <dl>
      for shade in 0..=darkest {
        <div>
          <dt class="shade" style.--shade={shade}>"{shade}"</dt>
          <dd>
            if shade == 0 {
              <small>"space"</small>
            } else {
              <Letters text={ink.letters_of(shade).utf8_lossy()}/>
            }
          </dd>
        </div>
      }
    </dl>
    <p>
      "Match each number with a letter as dark, using any of {vocabulary.words.size.with_commas()} words. "
      "A row’s error adds up the differences, and the machine’s is the lowest there is."
    </p>
    <p class="wide-only">
      <kbd>"Space"</kbd>" ends a word, "<kbd>"Enter"</kbd>" takes the marked one, and "
      <kbd>"PgUp"</kbd>" "<kbd>"PgDn"</kbd>" change rows."
    </p>
  </section>
}
