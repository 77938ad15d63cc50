// Every move that the rules allow can be made on the page, and no other.
import test_tabs { BrowserTab, css, open_tab }
import ./app
import ./helpers { click_all, resume, save_key }
import ./rules/evening { Evening }
import ./rules/generators { Position, random_positions }
import ./rules/moves { Move }
import ./rules/played { read_played }
import ./rules/script { Script, every_move }

with test_tabs

// The move that these presses make in that evening, going by what's then saved.
fn move_made(tab: BrowserTab, script: Script, presses: [Str]) -> Move {
  resume(tab, script.text())
  click_all(tab, presses)
  saved = tab.stored(:local, save_key) else panic("the evening was saved")
  played = saved.split('"').list().filter_map(read_played).first() else panic("the save reads")
  played.script.moves.get(script.moves.size) else panic("a move was made")
}

// Presses every button that's on offer, and every button in the list that one opens.
fn moves_on_page(tab: BrowserTab, script: Script) -> Set<Move> {
  var moves = Set.of([move_made(tab, script, ["Go to bed", "Call it a night"])])
  resume(tab, script.text())
  for label in tab.texts(css(".gesture b, .instructions button:enabled")) {
    if not label.contains("something") {
      moves.add(move_made(tab, script, [label]))
      continue
    }

    resume(tab, script.text())
    click_all(tab, [label])
    buttons = List
      .filled_by(tab.count(css("dialog li")), at => css("dialog li:nth-child({at + 1}) button"))
      .filter(it => tab.is_visible(it))
    click_all(tab, ["Leave it"])
    for button in buttons { moves.add(move_made(tab, script, [label, button])) }
  }

  moves
}

data Chance { move: Move, has_snag: Bool, is_robin_here: Bool, is_next_in_list: Bool }

fn chances(evening: Evening) -> List<Chance> {
  first_off = evening.snag_outlook()?.first_off
  every_move.filter(move => evening.allows(move)).map(move => Chance {
    move,
    has_snag: first_off is not none,
    is_robin_here: evening.is_partner_here(),
    is_next_in_list: move is :work(:take_off(part)) and part == first_off,
  })
}

// Each position takes many presses, so this looks for very few that have between them every chance
// that comes up in 200 random evenings.
fn positions_with_every_chance() -> List<Position> {
  positions = random_positions(200).map(position => (position, chances(position.evening)))
  var covered = Set<Chance>(), chosen = List<Position>()
  loop {
    (best, its_chances) = positions.max_by(
      it => (it.1.count(chance => not covered.has(chance)), -it.0.script.moves.size)
    ) else panic("there are positions")
    if its_chances.all(chance => covered.has(chance)) { return chosen }
    for chance in its_chances { covered.add(chance) }
    chosen.push(best)
  }
}

test "the page's buttons make just the moves that the rules allow" {
  set_time_limit(240s)
  tab = open_tab("/")
  for position in positions_with_every_chance() {
    on_page = moves_on_page(tab, position.script)
    expect every_move.filter(move => on_page.has(move) != position.evening.allows(move)) == []
  }
}
