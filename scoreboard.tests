type Step = fill(i8) | add(u8, i8)

test "an empty scoreboard has no best" { expect Scoreboard.new(each(0, 1, 5)).best() is none }

test "a scoreboard agrees with a plain list" (steps: List<Step>) {
  var board = Scoreboard.new(steps.count(step => step is :fill(_))), scores = List<Int>()
  for step in steps {
    match step {
      :fill(score) => {
        board.fill(scores.size, score)
        scores.push(score)
      }
      :add(pick, change) => if not scores.is_empty() {
        last = Int(pick) % scores.size
        board.add_through(last, change)
        for slot in 0..=last { scores[slot] += change }
      }
    }

    expect board.best()?.score == scores.max()
    if board.best() is some(best) { expect scores.find(best.score) == best.slot }
  }
}
