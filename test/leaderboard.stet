// Keeps a leaderboard of a million scores, and checks that a change and a rank take under ten times
// as long as a change and a plain search. The report only counts builds, so it wouldn't show a
// query that had come to look at every entry.
import ladder { Entry, Ladder }
import random

const players = 1_000_000
const rounds = 10

// Between them, the rounds replace enough scores to take the largest rung past its dead limit.
const steps_per_round = 40_000

type Scores = Ladder<Int, Int, List<Int>>

fn sort_scores(entries: [Entry<Int, Int>]) -> List<Int> {
  entries.map(entry => entry.value).sorted()
}

fn count_above(sorted: [Int], score: Int) -> Int {
  sorted.size - sorted.partition_point(other => other <= score)
}

fn rank(edit scores: Scores, score: Int) -> Int {
  1 + scores.subtracting_query(
    0,
    (sorted, _) => count_above(sorted, score),
    (a, b) => a + b,
    (a, b) => a - b,
  )
}

// This is the same search, but it counts the dead too, so it's as little as a query could do.
fn search(edit scores: Scores, score: Int) -> Int {
  1 + scores.query(0, (sorted, _) => count_above(sorted, score), (a, b) => a + b)
}

// Asks about each new score as it's put. Returns the last answer, and the time that it all took.
fn play(
  edit scores: Scores,
  changes: [(Int, Int)],
  ask: fn(edit Scores, Int) -> Int,
) -> (Int, Duration) {
  start = Clock.monotonic()
  var answer = 0
  for (player, score) in changes {
    scores.put(player, score)
    answer = ask(edit scores, score)
  }

  (answer, Clock.monotonic() - start)
}

fn each_step(time: Duration) -> Text {
  "{(time.micros() * 1000 / (rounds * steps_per_round)).with_commas()} ns"
}

fn main() {
  var rng = random.new(1), ranked = Scores.new(sort_scores), searched = Scores.new(sort_scores)
  var truth = List.filled_by(players, _ => rng.below(1 << 30))
  ranked.put_all(List.filled_by(players, player => (player, truth[player])))
  searched.put_all(List.filled_by(players, player => (player, truth[player])))

  // The two take turns, so that a busy machine slows them alike.
  var ranking = 0s, searching = 0s
  for _ in 0..rounds {
    changes = List.filled_by(steps_per_round, _ => (rng.below(players), rng.below(1 << 30)))
    (last_rank, rank_time) = play(edit ranked, changes, rank)
    (last_found, search_time) = play(edit searched, changes, search)
    ranking += rank_time
    searching += search_time

    for (player, score) in changes { truth[player] = score }
    (_, last_score) = changes[steps_per_round - 1]
    if last_rank != 1 + truth.count(score => score > last_score) or last_found < last_rank {
      panic("a rank is wrong")
    }
  }

  Console.print("A change and a rank:         {each_step(ranking)}")
  Console.print("A change and a plain search: {each_step(searching)}\n\n{ranked.report()}")
  if ranking >= searching * 10 { panic("ranks are too slow") }
}
