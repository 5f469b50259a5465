// A closure's times, as `wording.times_on` gives them. They stay on one line, unless they carry a
// day and don't fit. Each time then stays with its day.
pub view Times(text: Str) {
  if text.has('(') and text.cut_text("–") is (closes, some(reopens)) {
    <span class="together">
      <span class="together one-line">"{closes}–"</span>
      <span class="together one-line">{reopens}</span>
    </span>
  } else {
    <span class="one-line">{text}</span>
  }
}
