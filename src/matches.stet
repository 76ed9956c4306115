// Runs a match: a day at a time, with the score after each and a table at the end.
import io
import ./answers { Quit }
import ./chart
import ./day { Session }
import ./game { Game }
import ./rival { Skill }
import ./scoreboard { Scoreboard }
import ./words

pub fn play_match(seed: u32, skill: Skill, length: scoreboard.Length) {
  // The last line goes by the days that were played.
  claim if succeeds {
    last play_days(played, _) returned _
      and last Console.print(text) returned _
      and text == words.match_result(played)
  }

  Console.print(words.help(:match_day))
  var board = Scoreboard.new(seed, length)
  play_days(edit board, skill)
  if not board.days.is_empty() { Console.print(words.match_table(board.days)) }
  Console.print(words.match_result(board))
}

// Plays until the match is over, or the player leaves.
fn play_days(edit board: Scoreboard, skill: Skill) {
  require not board.is_over()

  // The match is over unless the player left, and no day begins once it's over.
  claim if succeeds { board.is_over() != answers.read_answer failed Quit(_) }
  claim before Session.play_day {
    not Session.play_day called
      or (last Scoreboard.record(scored) returned _ and not scored.is_over())
  }

  // Each day is a new game, on the next number.
  claim before Session.play_day(session) { session.state == Game.new() }
  claim before Session.new(seed, _, _, _) {
    seed == ((old board).next_seed() + Session.play_day.calls.size) % 4_294_967_296
  }

  // Each finished day scores once, just as it ended. One that's cut short doesn't score.
  claim board.days.size
    == old board.days.size
      + Session.play_day.calls.size
      - if Session.play_day failed { 1 } else { 0 }
  claim before Scoreboard.record(_, paths, state, overpaid) {
    Session.play_day.calls.size == Scoreboard.record.calls.size + 1
      and last Session.play_day(played) returned _
      and identical(paths, played.paths)
      and state == played.state
      and overpaid == chart.total_overpaid(played.turns, true)
  }

  // The player is only asked to go on once a day is over.
  claim before wait_for_day {
    last Session.play_day(played) returned _ and played.state.phase() is :over(_)
  }

  // Each day hands the reader on, since it may hold lines that were typed ahead.
  var input = io.stdin()
  loop {
    invariant not board.is_over() and answers.read_answer never failed
    invariant Session.play_day.calls.size == Scoreboard.record.calls.size
    invariant not Session.play_day called
      or (last Scoreboard.record(scored) returned _ and identical(scored, board))

    Console.print(words.day_heading(board))
    var session = Session.new(board.next_seed(), skill, :match_day, input)
    session.play_and_chart()
    if session.state.phase() is not :over(_) { return }

    board.record(session.paths, session.state, chart.total_overpaid(session.turns, true))
    Console.print(words.score(board))
    if board.is_over() { return }

    input = take session.input
    wait_for_day(edit input, board.next_day()) catch Quit(_) {
      return Console.print(words.farewell)
    }
  }
}

fn wait_for_day(edit input: io.Reader, number: Int) {
  claim succeeds == last answers.read_answer returned "next"

  loop {
    if answers.ask(edit input, :match_day, words.next_day_prompt(number)) == "next" { return }
  }
}
