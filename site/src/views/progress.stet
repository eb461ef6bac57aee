// How the player is doing on the whole sheet.
import ../rules/progress as progress_rules
import ../state/easel

pub view Progress() {
  live progress = easel.progress

  <section class="progress" aria-label="Progress">
    <hgroup>
      <h2>{easel.sheet.title}</h2>
      <p>
        if @progress.rows == 0 {
          "No rows are yours to type. Pick one and take it over."
        } else if @progress.is_perfect() {
          "A perfect likeness. No words could do better."
        } else if @progress.begun == 0 {
          "Cover the blue with words: {@progress.rows.with_noun("row is", "rows are")} yours."
        } else if @progress.begun == @progress.rows {
          "Now match the machine on {(@progress.rows - @progress.matched).with_noun("more row", "more rows")}."
        } else {
          "You’ve begun {@progress.begun} of your {@progress.rows.with_noun("row", "rows")}."
        }
      </p>
    </hgroup>
    <Figures progress={@progress}/>
  </section>
}

pub view Figures(progress: progress_rules.Progress) {
  if progress.rows > 0 {
    <dl class="figures" class.matched={progress.is_perfect()}>
      <div><dt>"Rows matched"</dt><dd>"{progress.matched} of {progress.rows}"</dd></div>
      <div><dt>"Your score"</dt><dd>"{progress.score.percent()}%"</dd></div>
    </dl>
  }
}
