// Decides which ballots are one voter's, and which of those stands. A place is a position in the
// vote's list of ballots. The code comes first, and then the terms that claims use.
import unicode
import ./problem { Problem }
import ./validity { is_valid }
import ./vote { Ballot, Vote }

// Two ids have the same key if they differ only in case, in width, or in white space at either end.
// The key of an id that's only white space is empty.
pub fn voter_key(id: Str) -> Text {
  var one_width = ""
  for char in unicode.trim(id).chars {
    if has_two_widths(char) {
      one_width.add(unicode.nfkd("{char}"))
    } else {
      one_width.push_char(char)
    }
  }

  unicode.fold_full(one_width)
}

// NFKD gives both widths of a character the same form. It's kept to these, since it would also make
// one voter of ids such as 1, ① and ¹.
fn has_two_widths(char: Char) -> Bool {
  is_width_form = char is '\u{3000}' | '\u{ff01}'..='\u{ffee}'

  // Of those forms' ordinary counterparts, NFKD changes just katakana, Korean letters and a macron.
  is_width_form or char is 'ァ'..='ヺ' | '\u{3131}'..='\u{3164}' | '¯'
}

// The count and a voter's receipt both choose among a voter's ballots by this. A vote is refused if
// any of those has no time, so the 0 never decides what's counted.
fn is_later(a: Ballot, b: Ballot) -> Bool { (a.cast_at else 0) > (b.cast_at else 0) }

// Returns the place of a voter's latest ballot, or none if they have no ballot.
pub fn find_latest_ballot(ballots: [Ballot], voter: Str) -> Size? {
  claim (result is not none) == ballots.any(ballot => voter_key(ballot.voter) == voter_key(voter))
  claim if result is some(at) {
    at < ballots.size
      and voter_key(ballots[at].voter) == voter_key(voter)
      and not is_replaced(ballots[at], ballots)
  }

  key = voter_key(voter)
  var latest: Size? = none
  for at, ballot in ballots {
    // None of the voter's ballots so far is later than the one that was found.
    invariant every seen in ballots[..at] {
      if voter_key(seen.voter) == key {
        latest is some(place) and not is_later(seen, ballots[place])
      }
    }

    if voter_key(ballot.voter) != key { continue }
    if latest is some(place) and not is_later(ballot, ballots[place]) { continue }
    latest = at
  }

  latest
}

// For each voter's key, a roll has the place of the first ballot that has their latest time.
pub type Roll { latest: Map<Text, Size> }

pub fn Roll.new() -> Roll { Roll { latest: Map() } }

// Adds the next ballot, or refuses it if there's no telling whose it is or whether it's the later.
pub fn Roll.enroll(edit self, ballots: [Ballot], at: Size) fails Problem {
  proved require at < ballots.size, @is_of(ballots[..at])
  claim succeeds == have_ids_and_times(ballots[..at + 1])
  claim if succeeds { @is_of(ballots[..at + 1]) }

  ballot = ballots[at]
  key = voter_key(ballot.voter)
  if key.is_empty() { fail :no_voter_id(at + 1) }
  if @latest.get(key) is some(place) {
    other = ballots[place]
    if other.cast_at is none or ballot.cast_at is none {
      fail :repeated_voter(other.voter, ballot.voter)
    }

    if not is_later(ballot, other) { return }
  }

  @latest[key] = at
}

// A tie is refused here and not by `enroll`, since a ballot further on may replace both.
pub fn Roll.places_that_stand(self, ballots: [Ballot]) -> List<Size> fails Problem {
  proved require @is_of(ballots)
  claim succeeds == has_no_tie(ballots)
  claim if succeeds { are_standing_places(result, ballots) }

  var places = List<Size>()
  for at, ballot in ballots {
    invariant every place in places { place < at }
    invariant places.map(place => ballots[place])
      == ballots[..at].filter(earlier => not is_replaced(earlier, ballots))
    invariant every place, earlier in ballots[..at] {
      is_replaced(earlier, ballots) or @latest.get(voter_key(earlier.voter)) == place
    }

    // A ballot with no time is its voter's only one.
    last = if ballot.cast_at is none { at } else { @latest[voter_key(ballot.voter)] }
    if last == at {
      places.push(at)
    } else if ballots[last].cast_at == ballot.cast_at {
      fail :tied_ballots(ballots[last].voter, ballot.voter)
    }
  }

  places
}

// Ballots whose ids were lost would all seem to be one voter's, and would replace each other.
spec fn has_voter_id(ballot: Ballot) -> Bool { not voter_key(ballot.voter).is_empty() }

pub spec fn same_voter(a: Ballot, b: Ballot) -> Bool { voter_key(a.voter) == voter_key(b.voter) }

// A ballot with no time is neither before nor after another.
spec fn was_cast_before(a: Ballot, b: Ballot) -> Bool {
  a.cast_at is some(time) and b.cast_at is some(later) and time < later
}

// One of these ballots is from the same voter, and was cast later.
pub spec fn is_replaced(ballot: Ballot, ballots: [Ballot]) -> Bool {
  any other in ballots { same_voter(ballot, other) and was_cast_before(ballot, other) }
}

// The ballots that get counted.
pub spec fn standing(ballots: [Ballot]) -> [Ballot] {
  ballots.filter(ballot => not is_replaced(ballot, ballots))
}

// Each ballot says whose it is, and if that voter has several, when it was cast.
pub spec fn have_ids_and_times(ballots: [Ballot]) -> Bool {
  (every ballot in ballots { has_voter_id(ballot) }) and are_repeats_timed(ballots)
}

spec fn are_repeats_timed(ballots: [Ballot]) -> Bool {
  every j in 0..ballots.size {
    every i in 0..j {
      if same_voter(ballots[i], ballots[j]) {
        ballots[i].cast_at is not none and ballots[j].cast_at is not none
      }
    }
  }
}

// Of any two ballots from one voter, at least one is replaced.
pub spec fn has_no_tie(ballots: [Ballot]) -> Bool {
  every j in 0..ballots.size {
    every i in 0..j {
      if same_voter(ballots[i], ballots[j]) {
        is_replaced(ballots[i], ballots) or is_replaced(ballots[j], ballots)
      }
    }
  }
}

pub spec fn are_standing_places(places: [Size], ballots: [Ballot]) -> Bool {
  (every at in places { at < ballots.size }) and places.map(at => ballots[at]) == standing(ballots)
}

// The roll has just these ballots' voters, each with the place of a ballot that isn't replaced.
pub spec fn Roll.is_of(self, ballots: [Ballot]) -> Bool {
  have_ids_and_times(ballots)
    and (every key, at in @latest { at < ballots.size and voter_key(ballots[at].voter) == key })
    and every ballot in ballots {
      @latest.get(voter_key(ballot.voter)) is some(at) and not was_cast_before(ballots[at], ballot)
    }
}

// However often I voted, just one of my ballots is counted, so I get just one purse.
pub proof fn one_ballot_stands_for_each_voter(vote: Vote, mine: Ballot) {
  require is_valid(vote), vote.ballots.has(mine)
  claim standing(vote.ballots).count(ballot => same_voter(ballot, mine)) == 1

  at = place_of_latest(mine, vote.ballots)
  prove every place, ballot in vote.ballots {
    (same_voter(ballot, mine) and not is_replaced(ballot, vote.ballots)) == (place == at)
  }

  prove vote.ballots.count(
    ballot => same_voter(ballot, mine) and not is_replaced(ballot, vote.ballots)
  ) == 1
}

// Where this voter's latest ballot is, or -1 if they have none.
spec fn place_of_latest(mine: Ballot, ballots: [Ballot]) -> Int {
  claim -1 <= result < ballots.size and (result == -1 or same_voter(ballots[result], mine))
  claim every other in ballots {
    if same_voter(other, mine) { result >= 0 and not was_cast_before(ballots[result], other) }
  }

  last = ballots.last() else return -1
  at = place_of_latest(mine, ballots[..ballots.size - 1])
  is_latest = at == -1 or was_cast_before(ballots[at], last)
  if same_voter(last, mine) and is_latest { ballots.size - 1 } else { at }
}
