// Plays a day at the terminal, from the first bid to the chart.
import io
import random
import ./answers { Quit }
import ./chart
import ./estimate { Estimate }
import ./game { Amounts, Carrots, Game }
import ./map
import ./rival { Rival, Skill }
import ./scoring { Mode, Outcome }
import ./web { Spot, Web }
import ./words

// A single game, or one day of a match.
pub type Session {
  mode: Mode,
  pub readonly paths: Web,
  estimate: Estimate,
  rival: Rival,
  rng: random.Rng,
  pub input: io.Reader,
  pub readonly state: Game,
  pub readonly turns: List<chart.Turn> = [],
}
  // The chart has a row for each turn that was played.
  claim @turns.size + @state.turns_left == game.turns_in_a_day

  // The computer judges its steps on the web that's being played.
  claim identical(@rival.paths, @paths)

  // Hints and prices are for the kind of game that's being played.
  claim @estimate.mode == @mode

pub fn Session.new(seed: u32, skill: Skill, mode: Mode, take input: io.Reader) -> Session {
  var rng = random.new(seed)
  paths = web.generate(edit rng)
  needs = Estimate.new(paths, mode)
  Session {
    mode,
    paths,
    estimate: needs,
    rival: Rival.new(paths, needs, skill),
    rng,
    input,
    state: Game.new(),
  }
}

pub fn Session.play_and_chart(edit self) {
  // The chart is told that the game is over just when it was played to its end.
  claim before chart.draw(_, is_over) { is_over == Session.play_day returned _ }

  @play_day() catch Quit(_) { Console.print(words.farewell) }
  if not @turns.is_empty() {
    Console.print("\n{chart.draw(@turns, @state.phase() is :over(_))}")
  }
}

fn Session.play_day(edit self) {
  // Unless the player leaves, the game is played to its end, and that ending is the one announced.
  claim succeeds == (@state.phase() is :over(_))
  claim succeeds == answers.read_answer never failed
  claim (fails Quit(_)) == answers.read_answer failed Quit(_)
  claim if succeeds {
    any Session.announce(_, outcome) returned _ {
      outcome == scoring.outcome_at(@paths, @state.donkey)
    }
  }

  // Nightfall ends any stalemate.
  claim Session.hold_auction.calls.size <= old @state.turns_left

  // Input that was typed ahead can't steer the computer between auctions. Nothing changes the
  // computer itself, and only its own bids move the random numbers on.
  claim before Rival.choose_bid(chooser, _, _) { identical(chooser, old @rival) }
  claim before Rival.choose_bid(_, _, rng) {
    if Rival.choose_bid called {
      last Rival.choose_bid(_, _, earlier) returned _ and identical(rng, earlier)
    } else {
      identical(rng, old @rng)
    }
  }

  loop {
    invariant Session.hold_auction.calls.size + @state.turns_left == old @state.turns_left

    match @state.phase() {
      :bidding => @hold_auction()
      :stepping(:player) => @take_players_step()
      :stepping(:computer) => @take_computers_step()
      :over(_) => return @announce(scoring.outcome_at(@paths, @state.donkey))
    }
  }
}

fn Session.hold_auction(edit self) {
  require @state.phase() == :bidding

  // The computer chooses before anything is read from the player, and is held to that choice.
  claim before Rival.choose_bid { not Stdin.read called and not answers.ask called }
  claim before answers.ask { Rival.choose_bid returned _ }
  claim before Session.open_bids(_, bids) { last Rival.choose_bid returned bids.computer }
  claim before Session.open_bids(_, bids) { last Session.ask_bid returned bids.player }

  // It chooses once, from the game as it stands. Nothing else draws a random number.
  claim Rival.choose_bid.calls.size == 1
  claim before Rival.choose_bid(chooser, state, rng) {
    identical(chooser, old @rival) and state == old @state and identical(rng, old @rng)
  }

  claim any Rival.choose_bid(_, _, rng) returned _ { identical(@rng, rng) }

  // Its bid stays secret until the player has made theirs.
  claim before Console.print(text) { Session.ask_bid returned _ or is_public(old self, text) }

  // Both bids are always affordable, so each auction that the player answers uses up a turn.
  claim Game.settle never failed
  claim if succeeds { @state.turns_left == old @state.turns_left - 1 }

  // A turn that's bid with `fair` is recorded with the same figure under Yours and Worth.
  claim if succeeds and last answers.ask returned "fair" {
    @turns.last() is some(turn) and turn.bids.player == turn.price
  }

  sealed = @rival.choose_bid(@state, edit @rng)
  Console.print(words.turn_heading(@state))
  Console.print(words.scene(@paths, @state, @mode))
  bid = @ask_bid()
  @open_bids(Amounts { player: bid, computer: sealed })
}

// What may be printed while a bid is sealed. None of it is worked out from that bid, or from the
// random numbers that chose it.
spec fn is_public(session: Session, text: Str) -> Bool {
  text == words.turn_heading(session.state)
    or text == words.scene(session.paths, session.state, session.mode)
    or text == words.bid_prompt(session.state)
    or text == words.price_out_of_reach(session.estimate.fair_price(session.paths, session.state))
    or text == words.bad_bid(session.state)
    or text == words.bid_hint(session.paths, session.estimate, session.state)
    or text == words.help_again(session.mode)
}

fn Session.open_bids(edit self, bids: Amounts) {
  claim before Game.settle(_, settled) { settled == bids }

  // The chart gets the player's own figures, as they were before the bids were opened.
  spec asked = old @state
  claim @turns.size == old @turns.size + 1 and @turns[..old @turns.size] == old @turns
  claim @turns.last() is some(turn)
    and turn.donkey == asked.donkey
    and turn.held == asked.purses.player
    and turn.needed == @estimate.purse_needed(asked, :player, asked.donkey)
    and turn.price == @estimate.fair_price(@paths, asked)
    and turn.bids == bids

  before = @state
  @turns.push(chart.Turn {
    donkey: before.donkey,
    held: before.purses.player,
    needed: @estimate.purse_needed(before, :player, before.donkey),
    price: @estimate.fair_price(@paths, before),
    bids,
  })

  @state.settle(bids) catch _ { panic("both bids are affordable") }
  Console.print(words.opened_bids(bids, before, @state))
}

fn Session.take_players_step(edit self) {
  require @state.phase() == :stepping(:player)

  // The donkey goes to the spot that the player named, and nowhere else.
  claim Game.step never failed
  claim if succeeds {
    last answers.ask returned answer and names(answer, @state.donkey)
  }

  claim if succeeds { (old @paths).leads(old @state.donkey, @state.donkey) }
  claim if fails { @state == old @state }
  claim identical(@rng, old @rng)

  to = @ask_step()
  @state.step(@paths, :player, to) catch _ { panic("the player chose among the exits") }
}

fn Session.take_computers_step(edit self) {
  require @state.phase() == :stepping(:computer)

  // The donkey follows a path of this web, and the player is told where it went.
  claim (old @paths).leads(old @state.donkey, @state.donkey) and @state.leader is none
  claim last Console.print(text) returned _ and text == words.computer_step(@state.donkey)
  claim identical(@rng, old @rng)

  // It never takes a gift while it has an exit that's neither a gift nor HOME.
  spec paid = old @state
  claim if paid.is_gift(@paths, :computer, @state.donkey) {
    every exit: Spot {
      if @paths.leads(paid.donkey, exit) {
        exit == web.left_haystack or paid.is_gift(@paths, :computer, exit)
      }
    }
  }

  to = @rival.choose_step(@state)
  @state.step(@paths, :computer, to) catch _ { panic("the computer chose among the exits") }
  Console.print(words.computer_step(to))
}

spec fn names(answer: Str, spot: Spot) -> Bool { answer.equals_no_case_ascii(map.name(spot)) }

// Hints, help, blank lines and refusals are free: only the input has moved on. That covers the
// random numbers, which decide the computer's bids.
spec fn Session.is_unchanged_from(self, earlier: Session) -> Bool {
  @state == earlier.state
    and identical(@rng, earlier.rng)
    and identical(@turns, earlier.turns)
    and identical(@rival, earlier.rival)
    and identical(@paths, earlier.paths)
    and identical(@estimate, earlier.estimate)
}

// The number that an answer stands for, by README.md.
spec fn Session.number_meant(self, answer: Str) -> Int? {
  if answer == "fair" { @estimate.fair_price(@paths, @state) } else { answer.to_int() }
}

fn Session.ask_bid(edit self) -> Carrots {
  require @state.phase() == :bidding
  claim @is_unchanged_from(old self)

  // The bid is the number that was meant, and only one that the player can't afford is refused.
  claim if succeeds {
    last answers.ask returned answer and (old self).number_meant(answer) == result
  }

  claim before answers.ask {
    every answers.ask returned answer {
      not ((old self).number_meant(answer) is some(bid) and 0 <= bid <= old @state.purses.player)
    }
  }

  prompt = words.bid_prompt(@state)
  loop {
    answer = answers.ask(edit @input, @mode, prompt)
    match answer {
      "hint" => Console.print(words.bid_hint(@paths, @estimate, @state))
      "fair" => {
        price = @estimate.fair_price(@paths, @state)
        if @state.can_afford(:player, price) { return price }
        Console.print(words.price_out_of_reach(price))
        Console.print(words.bad_bid(@state))
      }
      else => {
        if answer.to_int() is some(bid) and @state.can_afford(:player, bid) { return bid }
        Console.print(words.bad_bid(@state))
      }
    }
  }
}

fn Session.ask_step(edit self) -> Spot {
  claim @is_unchanged_from(old self)

  exits = @paths.exits(@state.donkey)
  prompt = words.step_prompt(exits)
  loop {
    answer = answers.ask(edit @input, @mode, prompt)
    if answer == "hint" {
      Console.print(words.step_hint(@paths, @estimate, @state))
      continue
    }

    if exits.first_where(to => answer.equals_no_case_ascii(map.name(to))) is some(to) { return to }
    Console.print(words.bad_step(@state.donkey))
  }
}

fn Session.announce(self, outcome: Outcome) {
  Console.print(words.scene(@paths, @state, @mode))
  Console.print(words.ending(outcome, @mode))
}
