// The buttons that make the picture lighter or darker.
import ../rules/tone { Shift }
import ../state/easel
import ../state/toning

pub view ToneButtons() {
  live tone = easel.sheet.tone

  <div class="tone" role="group" aria-label="Tone">
    <ShiftButton shift={:lighter}/>
    <output>
      if @tone > 0 { "Tone +{@tone}" } else if @tone < 0 { "Tone −{-@tone}" } else { "Tone 0" }
    </output>
    <ShiftButton shift={:darker}/>
  </div>
}

view ShiftButton(shift: Shift) {
  <button disabled={shift.applied_to(easel.sheet.tone) is none} on.click={toning.shift_tone(shift)}>
    {shift.title}
  </button>
}
