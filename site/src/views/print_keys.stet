// Print keys for answering without a keyboard. They grow with the lessons.
import ../rules/lesson { Lesson }
import ../rules/symbol { Letter, Symbol, digits, marks }
import ../state/drill

pub view PrintKeys(lesson: Lesson) {
  letters = Letter.all.map(letter => if drill.is_shifted {
    Symbol.capital(letter)
  } else {
    Symbol.small(letter)
  })

  <div class="machine" on.mousedown.prevent={}>
    <div class="bank"><KeyRun symbols={letters} on.press={drill.answer(value)}/></div>
    if lesson.includes(:capitals) {
      <div class="bank others">
        if lesson.includes(:numbers) {
          <KeyRun symbols={digits} on.press={drill.answer(value)}/>
        }
        if lesson.includes(:punctuation) {
          <KeyRun symbols={marks} on.press={drill.answer(value)}/>
        }
        <button
          class="plain key broad"
          class.down={drill.is_shifted}
          aria-pressed={drill.is_shifted}
          on.click={drill.toggle_shift()}
        >
          "Shift"
        </button>
        <button class="plain key broad" on.click={drill.answer(:space)}>"Space"</button>
      </div>
    }
  </div>
}

view KeyRun(symbols: [Symbol], on.press: Symbol) {
  for i, symbol in symbols key i {
    <button class="plain key" on.click={on.press(symbol)}>{symbol.print()}</button>
  }
}
