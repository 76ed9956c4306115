// Starts a single game or a match, and holds the claims about a whole run.
import io
import ./answers
import ./chart
import ./day { Session }
import ./estimate { Estimate }
import ./game { Game }
import ./matches
import ./rival { Rival, Skill }
import ./scoreboard { Scoreboard }
import ./words

pub fn run(seed: u32, skill: Skill, days: scoreboard.Length?) {
  // Every bid of the computer's is made with the skill that was asked for.
  claim before Rival.choose_bid(chooser, _, _) { chooser.skill == skill }

  // A match has the seed and the length that were asked for, and only there does nightfall count.
  claim before Scoreboard.new(first_seed, length) { first_seed == seed and days == length }
  claim before Estimate.new(_, mode) { (mode == :match_day) == (days is not none) }

  // Nothing gets around the claims about what the chart and the scoreboard are told.
  claim never uses chart.draw except [Session.play_and_chart]
  claim never uses Scoreboard.record except [matches.play_days]

  // Nothing gets around the claims of an auction or a step. The computer only tries moves on
  // copies.
  claim never uses Rival.choose_bid except [Session.hold_auction]
  claim never uses Session.open_bids except [Session.hold_auction]
  claim never uses Game.settle except [Session.open_bids, Rival.choose_bid]
  claim never uses Game.step except [
    Session.take_players_step,
    Session.take_computers_step,
    Rival.choose_bid,
  ]

  // The player is only heard within an auction or a step, or once a day is over, so no bid can be
  // taken early.
  claim never uses Stdin except [answers.ask, io.stdin]
  claim never uses matches.wait_for_day except [matches.play_days]
  claim never uses answers.ask except [
    Session.hold_auction,
    Session.take_players_step,
    matches.wait_for_day,
  ]

  // The claim that keeps a sealed bid secret only watches `Console.print`.
  claim never uses Stdout except [Console.print]
  claim never uses Log

  Console.print(words.title(seed, skill))
  if days is some(length) {
    matches.play_match(seed, skill, length)
  } else {
    play_single_game(seed, skill)
  }
}

fn play_single_game(seed: u32, skill: Skill) {
  Console.print(words.help(:single_game))
  var session = Session.new(seed, skill, :single_game, io.stdin())
  session.play_and_chart()
}
