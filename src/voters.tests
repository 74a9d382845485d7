import random
import ./election { Election }
import ./model { weeded }
import ./samples { vote_by, vote_of }
import ./vote { CastAt }

test "a voter's latest ballot replaces the others whole, even if it's blank" {
  vote = vote_by([("ann", 9, "a"), ("ＡNN ", 100, "b"), ("bo", none, "a b"), ("Ann", 10, "a")])
  expect Election(vote).ballots == [[0, 1], [1]]

  most = Int.max_value()
  expect Election(vote_by([("ann", most - 1, "a"), ("ann", most, "")])).ballots == [[]]
}

test "a tie refuses the vote just if it's for a voter's latest ballot" {
  expect Election(vote_by([
    ("ann", 1, ""),
    ("Ann", 2, "a"),
    ("ANN", 2, each("a", "b")),
  ])) fails :tied_ballots("Ann", "ANN")
  expect Election(vote_by([("ann", 1, ""), ("ann", 1, "a"), ("ann", 2, "b")])).ballots == [[1]]
  expect Election(vote_by([("ann", 1, "a"), ("bo", 1, "b")])).ballots == [[0], [1]]
}

test "a correction doesn't excuse a ballot with no time, or one with an unknown project" {
  expect Election(vote_by([
    ("ann", 1, "a"),
    ("ann", 2, "b"),
    ("Ann", none, ""),
  ])) fails :repeated_voter("ann", "Ann")
  expect Election(vote_by([("ann", each(1, 3), "pool"), ("ann", 2, "a")])) fails :unknown_approval(
    "ann",
    "pool",
  )
  expect Election(vote_by([("ann", 2, "a"), ("ann", 1, "pool")])) fails :unknown_approval(
    "ann",
    "pool",
  )
}

test "four ballots stand or are refused as in the model, whatever their voters and times" {
  times: List<CastAt?> = [none, 0, 1, 2]
  for number in 0..12.pow(4) {
    var vote = vote_of(9, [("a", 1), ("b", 1)], ["", "a", "b", "a b"]), rest = number
    for edit ballot in vote.ballots {
      ballot.voter = "v{rest % 3}"
      ballot.cast_at = times[rest / 3 % 4]
      rest /= 12
    }

    counted = Election(vote).ballots catch _ { [] }
    expected = if weeded(vote) is some(kept) { Election(kept).ballots } else { [] }
    expect (vote.ballots, counted) == (vote.ballots, expected)
  }
}

// Each row has the ways to type one piece of an id. Different rows never match, even if they look
// alike.
const pieces: List<List<Text>> = [
  ["a", "A", "ａ", "Ａ"],
  ["z", "Z", "ｚ", "Ｚ"],
  ["1", "１"],
  ["①"],
  ["¹"],
  ["-", "－"],
  ["e", "Ｅ"],
  ["é", "É"],
  ["e\u{301}", "Ｅ\u{301}"],
  ["σ", "ς", "Σ"],
  ["ß", "SS", "ｓｓ"],
  ["王"],
  ["カ", "ｶ"],
  ["ガ", "ｶﾞ"],
  ["か"],
  ["ㄱ", "ﾡ"],
  ["¥", "￥"],
  ["¯", "￣"],
  ["bc"],
  ["b c", "Ｂ\u{3000}Ｃ"],
  ["b  c"],
  ["b\tc"],
]

fn spelling_of(id: [Int], edit rng: random.Rng) -> Text {
  spaces: List<Str> = ["", "", " ", "\u{3000}", "\t", "\r\n", " \u{a0}"]
  typed = id.map(piece => pieces[piece][rng.below(pieces[piece].size)]).join("")
  "{spaces[rng.below(spaces.size)]}{typed}{spaces[rng.below(spaces.size)]}"
}

test "two ballots are refused just when they're from one voter, however the id was typed" {
  for seed in 0..10_000 {
    var rng = random.new(u64(seed))
    id = List.filled_by(rng.below(4), _ => rng.below(pieces.size))
    other = id.map(piece => if rng.below(2) == 0 { rng.below(pieces.size) } else { piece })
    var vote = vote_of(9, [("a", 1)], ["a", "", "a"])
    vote.ballots[0].voter = spelling_of(id, edit rng)
    vote.ballots[2].voter = spelling_of(other, edit rng)
    purses = Election(vote).ballots.size catch _ { 0 }
    expect (vote.ballots, purses) == (vote.ballots, if id == other { 0 } else { 3 })
  }
}

// Unicode's White_Space characters.
const white_space = "\t\n\u{b}\u{c}\r \u{85}\u{a0}\u{1680}\u{2000}\u{2001}\u{2002}\u{2003}\u{2004}"
  + "\u{2005}\u{2006}\u{2007}\u{2008}\u{2009}\u{200a}\u{2028}\u{2029}\u{202f}\u{205f}\u{3000}"

test "the first ballot whose id is only white space is named, and any other id is counted" {
  spaces = white_space.char_list()
  marks: List<Str> = ["a", "0", "王", "\u{200b}", "\u{feff}", "\u{0}"]
  for seed in 0..3000 {
    var rng = random.new(u64(seed)), vote = vote_of(9, [("a", 1)], ["a", "", "a", ""])
    var lost = List<Int>()
    for at, edit ballot in vote.ballots {
      padding = List.filled_by(rng.below(3), _ => "{spaces[rng.below(spaces.size)]}").join("")
      is_lost = rng.below(3) == 0
      if is_lost { lost.push(at + 1) }
      ballot.voter = if is_lost { padding } else { "{padding}{marks[(seed + at) % marks.size]}" }
      if rng.below(3) > 0 { ballot.cast_at = rng.below(3) }
    }

    answer = "{Election(vote).ballots.size} purses" catch problem { "{problem}" }
    expected = if lost.first() is some(place) {
      "ballot {place} has no voter id"
    } else {
      "4 purses"
    }

    expect (vote.ballots, answer) == (vote.ballots, expected)
  }
}
