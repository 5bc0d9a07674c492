// Reads the nicknames file, which has lines such as "Connecticut = UConn, Huskies".
import unicode
import ./bracket { Bracket }
import ./names
import ./roster { Roster }

pub type Problem =
  | no_equals
  | no_name
  | no_nickname
  | several_entrants(name: Text, entrants: List<Size>)
  | full_name(nickname: Text, entrant: Size)  // It's the name of someone other than its owner.

pub data BadLine { row: Int, problem: Problem }

// Returns the nicknames for each slot of the draw.
pub fn parse(text: Str, draw: Bracket) -> List<List<Text>> {
  roster = Roster(draw)
  var by_slot = List.filled(draw.slots.size, List<Text>())
  for at, line in text.lines() {
    content = unicode.trim(line)
    if content.is_empty() or content.starts_with("//") { continue }

    add_line(content, roster, edit by_slot) catch problem { fail BadLine { row: at + 1, problem } }
  }

  by_slot
}

fn add_line(line: Str, roster: Roster, edit by_slot: List<List<Text>>) {
  (name, some(list)) = line.cut('=') else fail Problem.no_equals
  if names.is_blank(name) { fail Problem.no_name }

  nicknames =
    list.split(',').map(item => unicode.trim(item)).filter(item => not names.is_blank(item))
  if nicknames.is_empty() { fail Problem.no_nickname }

  owner = find_owner(unicode.trim(name), roster) else return
  for nickname in nicknames {
    if roster.named(nickname).first_where(entrant => entrant != owner) is some(other) {
      fail Problem.full_name(nickname, other)
    }

    by_slot[owner].push(nickname)
  }
}

// One file serves every year, so the name may have another year's seed, or not be in the draw.
fn find_owner(name: Str, roster: Roster) -> Size? {
  var entrants = roster.closest(name)
  if entrants.is_empty() { entrants = roster.closest(names.without_seed(name)) }
  if entrants.size > 1 { fail Problem.several_entrants(name, entrants) }
  entrants.first()
}
