// What there is to practice. A lesson uses only what it and the lessons before it have taught.
import ./lesson { Lesson }

const a_to_e = "ace add bad bed bee cab dab dad bead deed babe ebb decade added beaded"

const f_to_j = """
  big bag dig egg fig hid ice jab jig fed had age face fade cage each idea hide high head chef
  dice edge feed beach badge chief hedge jade jiff beige decide
  """

const k_to_o = """
  ink jam job kid mom oak elf milk moon cake book look kind home lion lamb nine fold hello joke
  mango lemon candle field animal blank cookie chicken flame jingle
  """

// There's no u yet, so "qi" is the one word that has a q.
const p_to_t = """
  top sit pet jar star rain park song spot frog trip ship jest sleep piano tiger qi first
  friend sister parrot giraffe project rocket breakfast
  """

const u_to_z = """
  you zoo six fox hug yes wave warm love very wish cozy jazz quiz jump five queen quiet write
  water lucky proud pizza flower puzzle squeeze brave extra
  """

const capitals = """
  Mom, Ava, Ben, Eli, Ivy, Joe, Max, Zoe, Hugo, Iris, Rosa, Will, Finn, Quinn, June, Friday,
  Monday, Grandma, I am here, Uncle Theo, New York, Love from Dad, Katy and I, Dear Rowan
  """

const numbers = """
  7, 12, 59, 46, 80, 365, 100, 2048, 3 cats, 5 hugs, 9 stars, 4 eggs, 6 figs, age 8, bus 42,
  page 17, room 90, 10 toes, 2 and 2, 1 or 3, May 25, June 6, I am 7
  """

const punctuation = """
  Hi! | Yes. | Why? | Wow! | Ready? | Well done! | Oh, good. | It's fun. | Who, me? | Let's go! |
  Bye-bye. | Hi, Dad. | Half each? | Don't peek! | A yo-yo? | Hint: red. | At 8:15. | Find it! |
  1,000 hugs! | Only 1.5 miles.
  """

const messages = """
  I love you. | Good night, my star. | Have a fun day! | You make me proud. | See you at 3:30. |
  Look under your pillow! | Pizza for dinner? | Swimming is at 10am. | Happy birthday! Love, Dad |
  I packed 2 cookies. | Only 5 days to go! | Grandma comes on Friday. | You're brave and kind. |
  Can you find 4 clues? | Let's read page 68. | Good luck on your quiz! | A joke is in the box. |
  We won 9-7! | Wake me at 7am.
  """

pub fn of(lesson: Lesson) -> List<Text> {
  match lesson {
    :a_to_e => items(a_to_e, ' ')
    :f_to_j => items(f_to_j, ' ')
    :k_to_o => items(k_to_o, ' ')
    :p_to_t => items(p_to_t, ' ')
    :u_to_z => items(u_to_z, ' ')
    :capitals => items(capitals, ',')
    :numbers => items(numbers, ',')
    :punctuation => items(punctuation, '|')
    :messages => items(messages, '|')
  }
}

fn items(list: Str, separator: u8) -> List<Text> {
  one_line = list.replace("\n", " ")
  one_line.split(separator).list().map(item => Text(item.trim()))
}
