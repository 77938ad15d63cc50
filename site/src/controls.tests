// Every move that the rules allow can be made on the page, and no other.
import test_tabs { BrowserTab, css, open_tab }
import ./app
import ./helpers { click_all, resume }
import ./rules/evening { Evening }
import ./rules/generators { drawn_evenings }
import ./rules/moves { Move }
import ./rules/played { Played, read_played }
import ./rules/script { Script, every_move }

with test_tabs

// The move that these presses make in that evening, going by what's then saved.
fn move_made(tab: BrowserTab, script: Script, presses: [Str]) -> Move {
  resume(tab, script.text())
  click_all(tab, presses)
  saved = tab.stored(:local, "some-assembly-required") else panic("the evening was saved")
  played = saved.split('"').list().filter_map(read_played).first() else panic("the save reads")
  played.script.moves.get(script.moves.size) else panic("a move was made")
}

// Presses every button that's on offer, and every button in the list that one opens.
fn moves_on_page(tab: BrowserTab, script: Script) -> Set<Move> {
  var moves = Set.of([move_made(tab, script, ["Go to bed", "Call it a night"])])
  resume(tab, script.text())
  for label in tab.texts(css(".gesture b, .instructions button:enabled")) {
    if not label.contains("something") {
      moves.add(move_made(tab, script, [label]))
      continue
    }

    resume(tab, script.text())
    click_all(tab, [label])
    buttons = List
      .filled_by(tab.count(css("dialog li")), at => css("dialog li:nth-child({at + 1}) button"))
      .filter(it => tab.is_visible(it))
    click_all(tab, ["Leave it"])
    for button in buttons { moves.add(move_made(tab, script, [label, button])) }
  }

  moves
}

data Chance { move: Move, has_snag: Bool, is_robin_here: Bool, is_next_in_list: Bool }

fn chances(evening: Evening) -> List<Chance> {
  first_off = evening.trouble()?.first_off
  every_move.filter(move => evening.allows(move)).map(move => Chance {
    move,
    has_snag: first_off is not none,
    is_robin_here: evening.is_partner_here(),
    is_next_in_list: move is :work(:take_off(part)) and part == first_off,
  })
}

// A few moments, which have between them every chance that comes up in 200 drawn evenings.
fn varied_moments() -> List<Played> {
  var moments = List<(Script, List<Chance>)>()
  for played in drawn_evenings(200) {
    var evening = Evening(played.evening.booklet, played.script.quarrel.mood)
    for at, next in played.script.moves {
      moments.push((Script { ..played.script, moves: played.script.moves[..at] }, chances(evening)))
      expect evening.play(next)
    }
  }

  var covered = Set<Chance>(), chosen = List<Played>()
  loop {
    (script, its_chances) = moments.max_by(
      it => (it.1.count(chance => not covered.has(chance)), -it.0.moves.size)
    ) else panic("there are moments")
    if its_chances.all(chance => covered.has(chance)) { return chosen }
    for chance in its_chances { covered.add(chance) }
    chosen.push(Played.of(script) else panic("every move was allowed"))
  }
}

test "the page's buttons make just the moves that the rules allow" {
  set_time_limit(240s)
  tab = open_tab("/")
  for moment in varied_moments() {
    on_page = moves_on_page(tab, moment.script)
    expect every_move.filter(move => on_page.has(move) != moment.evening.allows(move)) == []
  }
}
