// A host who draws whenever the desk offers it mustn't keep the same pairs together.
import test_tabs { css }
import server/scenarios { wait }
import ./evening { Evening, eight }
import ./main { play }

with scenarios, test_tabs

const mixing = "The draw is waiting to mix the pairs."

fn finish(evening: Evening, number: Int) {
  evening.open(number)
  evening.vote(number, [:left, :right, :left])
}

test "six baristas finish a round before the next is drawn" {
  play(() => {
    evening = Evening.prepare(eight[..6])
    tab = evening.host.open_tab(evening.address("desk"))
    for number in 1..=3 { evening.draw(number) }
    first_round = [1, 2, 3].map(number => evening.pair(number))
    expect evening.draw(4) fails e and e.message == "Three duels are already unfinished."
    for number in 1..=2 {
      finish(evening, number)
      expect evening.draw(4) fails e and e.message == mixing
      wait(3s)
      expect tab.is_visible("Duel 4 has to wait") and tab.texts(css(".missing li")) == [mixing]
    }

    finish(evening, 3)
    for number in 4..=6 { evening.draw(number) }
    expect not first_round.has(evening.pair(4)) and not first_round.has(evening.pair(5))
  })
}

test "four baristas have six different pairs in their first six duels" {
  play(() => {
    evening = Evening.prepare(eight[..4])
    var pairs = List<List<Text>>()
    for number in 1..=6 {
      while evening.desk().reasons_to_wait.is_empty() {
        evening.draw(pairs.size + 1)
        pairs.push(evening.pair(pairs.size + 1))
      }

      expect pairs.size == number + number % 2
      finish(evening, number)
    }

    expect Set.of(pairs).size == 6
  })
}

test "five baristas don't wait to mix, unless one of them has withdrawn" {
  play(() => {
    evening = Evening.prepare(eight[..5])
    for number in 1..=2 { evening.draw(number) }
    ed = evening.board().standings.first_where(row => row.status is :waiting)?.name else never
    finish(evening, 1)
    if each(false, true) {
      evening.withdraw(ed)
      expect evening.draw(3) fails e and e.message == mixing
      evening.bring_back(ed)
    }

    evening.draw(3)
  })
}

test "the desk lists a missing judge after the wait to mix, but a draw is refused for the judge" {
  play(() => {
    evening = Evening.prepare(eight[..6])
    (lou_id, no_judge) = (evening.judge_ids[2], "Put three judges on the panel.")
    for number in 1..=3 { evening.draw(number) }
    finish(evening, 1)
    evening.unseat(lou_id)
    tab = evening.host.open_tab(evening.address("desk"))
    expect tab.is_visible("Duel 4 has to wait")
    expect tab.texts(css(".missing li")) == [mixing, no_judge]
    expect evening.draw(4) fails e and e.message == no_judge

    evening.seat(lou_id)
    expect evening.draw(4) fails e and e.message == mixing
  })
}

test "the desk says nothing of mixing while two latecomers are owed a turn" {
  play(() => {
    evening = Evening.prepare(eight[..4])
    for number in 1..=4 { evening.play_duel(number) }
    for name in ["Eve", "Fay"] { evening.sign_up(name) }
    evening.draw(5)
    expect evening.pair(5) == ["Eve", "Fay"]
    tab = evening.host.open_tab(evening.address("desk"))
    expect tab.is_visible("6 of 6 still in") and tab.is_visible("Duel 6 has to wait")
    expect tab.texts(css(".missing li")) == ["Eve and Fay are owed a turn, having poured less."]
  })
}
