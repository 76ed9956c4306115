// Reads the player's answers, and deals with those that mean the same at every prompt.
import io
import unicode
import ./scoring { Mode }
import ./words

// The player typed quit, or their input ended.
pub type Quit {}

// Returns the first line that's neither blank nor a call for help, trimmed and in lower case.
pub fn ask(edit input: io.Reader, mode: Mode, prompt: Str) -> Text {
  // It only gives up if the player leaves, or input can't be read.
  claim succeeds == read_answer never failed
  claim (fails Quit(_)) == read_answer failed Quit(_)

  loop {
    answer = read_answer(edit input, prompt)
    match answer {
      "help" | "?" => Console.print(words.help_again(mode))
      "" => {}
      else => return answer
    }
  }
}

fn read_answer(edit input: io.Reader, prompt: Str) -> Text {
  Console.print(prompt)
  line = input.read_line() else fail Quit {}
  answer = unicode.trim(line.utf8_lossy()).lower_ascii()
  if answer == "quit" { fail Quit {} }
  answer
}
