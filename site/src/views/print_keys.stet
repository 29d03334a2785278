// Print keys for answering without a keyboard. They grow with the lessons.
import ../rules/lesson { Lesson }
import ../rules/symbol { Letter, Symbol, digits, marks }
import ../state/drill

pub view PrintKeys(lesson: Lesson) {
  var is_shifted = false

  fn answer(symbol: Symbol) {
    @is_shifted = false
    drill.answer(symbol)
  }

  letters = Letter.all.map(letter => if @is_shifted {
    Symbol.capital(letter)
  } else {
    Symbol.small(letter)
  })

  <div class="machine" on.mousedown.prevent={}>
    <div class="bank"><KeyRun symbols={letters} on.press={answer(value)}/></div>
    if lesson.includes(:capitals) {
      <div class="bank others">
        if lesson.includes(:numbers) { <KeyRun symbols={digits} on.press={answer(value)}/> }
        if lesson.includes(:punctuation) { <KeyRun symbols={marks} on.press={answer(value)}/> }
        <button
          class="plain key broad"
          class.down={@is_shifted}
          aria-pressed={@is_shifted}
          on.click={@is_shifted = not @is_shifted}
        >
          "Shift"
        </button>
        <button class="plain key broad" on.click={answer(:space)}>"Space"</button>
      </div>
    }
  </div>
}

view KeyRun(symbols: [Symbol], on.press: Symbol) {
  for i, symbol in symbols key i {
    <button class="plain key" on.click={on.press(symbol)}>{symbol.print()}</button>
  }
}
