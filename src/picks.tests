import ./samples { postfix }

fn last_pick(text: Str) -> Pick {
  resolve(postfix(text)).last() else panic("there are no slots")
}

test "a name is resolved against the two entrants who reached the line" {
  expect last_pick("Miami, Duke, >M") == :clear(0)
  expect last_pick("Miami, Duke, >D, Maine, Iowa, >M, >M") == :clear(3)
  expect last_pick("Miami, Duke, >") == :blank
}

test "an entrant who was picked to lose can't be picked again" {
  expect last_pick("Miami, Duke, >Duke, Iowa, >Miami") == :unknown
}

test "an abbreviation that fits both picks neither, but a full name picks its owner" {
  expect last_pick("Michigan, Michigan State, >Mich") == :ambiguous([0, 1])
  expect last_pick("Michigan, Michigan State, >michigan") == :clear(0)
  expect last_pick("Michigan State, (3) Michigan, >Michigan") == :clear(1)
  expect last_pick("Michigan, Michigan State, >Mich St") == :clear(1)
  expect last_pick("Qualifier, Qualifier, >Qualifier") == :ambiguous([0, 1])
}

test "an ambiguous line may hold either entrant" {
  expect last_pick("Miami, Maine, >M, Duke, >Maine") == :clear(1)
  expect last_pick("Miami, Maine, >M, Michigan, >Mic") == :clear(3)
  expect last_pick("Miami, Maine, >M, Michigan, >Mi") == :ambiguous([0, 3])
}

test "nobody goes on from a line that's blank or unknown" {
  expect last_pick("Miami, Maine, >{each("", "Ohio")}, Duke, >Maine") == :unknown
  expect last_pick("Miami, Maine, >{each("", "Ohio")}, Duke, >Duke") == :clear(3)
}

test "punctuation in a pick doesn't lose it, or give it to the opponent" {
  expect last_pick("USC, Utah State College, >U.S.C.") == :clear(0)
  expect last_pick("NC State, Duke, >{each("N.C. State", "N.C. St")}") == :clear(0)
  expect last_pick("Spider-Man, Spider-Man 2, >Spiderman") == :clear(0)
  expect last_pick("St. John's, Duke, >St John´s") == :clear(0)
  expect last_pick("Ann, Bo, ><Ann>") == :clear(0)
}

test "a letter with a stroke through it is an accented one" {
  expect last_pick("Brøndby, Bromley, >Bro") == :ambiguous([0, 1])
  expect last_pick("Łódź, Lyon, >L") == :ambiguous([0, 1])
  expect last_pick("Łódź, Lyon, >Lodz") == :clear(0)
  expect last_pick("Đoković, Kasımpaşa, >Dok") == :clear(0)
  expect last_pick("Đoković, Kasımpaşa, >KASIMPASA") == :clear(1)
}

test "a number that's part of a word isn't shortened" {
  expect last_pick("Team12, Team3, >{each("Team1", "T2")}") == :unknown
  expect last_pick("Team12, Team1, >T1") == :clear(1)
  expect last_pick("Team12, Team2, >T2") == :clear(1)
}

test "a seed doesn't lose a pick" {
  expect last_pick("Iowa, Duke, >(8) Iowa") == :clear(0)
  expect last_pick("8 Iowa, 9 Duke, >{each("Iowa (8)", "Io (8)")}") == :clear(0)
  expect last_pick("1 C#, 2 C, >C#") == :clear(0)
}

fn seeded(name: Str, seed: Int) -> List<Text> {
  [name, "{seed} {name}", "({seed}) {name}", "#{seed} {name}", "{seed}. {name}", "{name} ({seed})"]
}

test "a full name picks its owner, however either is seeded" {
  (a, b) = each(
    ("Iowa", "Duke"),
    ("Michigan", "Michigan State"),
    ("C#", "C"),
    (".NET", "Net"),
    ("Peña", "Pena"),
    ("Apollo 13", "Apollo"),
  )

  for first in seeded(a, 8) {
    for second in seeded(b, 16) {
      for pick in seeded(a, 8) { expect last_pick("{first}, {second}, >{pick}") == :clear(0) }
      for pick in seeded(b, 16) { expect last_pick("{first}, {second}, >{pick}") == :clear(1) }
    }
  }
}

test "a number that looks like a seed still tells names apart" {
  expect last_pick("21 Jump Street, 22 Jump Street, >22 Jump") == :clear(1)
  expect last_pick("21 Jump Street, Alien, >22 Jump Street") == :unknown
  expect last_pick("12 Monkeys, Matrix, >12 M") == :clear(0)
  expect last_pick("12 Monkeys, Monkeys, >Monkeys") == :clear(1)
  expect last_pick("12 Monkeys, Monkeys, >12 Monkeys") == :clear(0)
  expect last_pick("1 12 Monkeys, 2 Monkeys, >12 Monkeys") == :clear(0)
}

test "a name that's cut short of both entrants' endings picks neither" {
  endings = ["#", "##", "+", "++", "#+", "♯", "x", "2", "# Dev", " Dev"]
  (stem, first, second) = (each("C", "Visual F"), each(endings), each(endings))
  for a in seeded(stem + first, 8) {
    for b in seeded(stem + second, 16) {
      expect last_pick("{a}, {b}, >{stem}") == :ambiguous([0, 1])
    }
  }
}

test "a nickname picks its owner, whatever its case, accents and punctuation" {
  written = each("UConn", "uconn", "U-Conn", "U.Conn.", "Ücónn", "HUSKIES!")
  expect last_pick("Connecticut=UConn=Huskies, Stetson, >{written}") == :clear(0)
  expect last_pick("Duke, Iowa St.=Iowa State, >{each("iowa state", "Iowa-State")}") == :clear(1)
}

test "a nickname has to be written whole" {
  written = each("Crimson", "Tide", "Crim Tide", "CT", "CrimsonTide", "Crimson Tides", "Angry Men")
  expect last_pick("Alabama=Crimson Tide=12 Angry Men, Duke, >{written}") == :unknown
}

test "a seed goes with a nickname just as with the full name" {
  for entrant in seeded("Alabama", 2) {
    for seed in [2, 3, 12] {
      for at, nickname in seeded("Bama", seed) {
        expect last_pick("{entrant}=Bama, Duke, >{nickname}")
          == last_pick("{entrant}, Duke, >{seeded("Alabama", seed)[at]}")
      }
    }
  }

  expect last_pick("1 Auburn=Tigers, 2 Clemson=Tigers, >Tigers (2)") == :clear(1)
}

test "a name that fits both picks neither, by nickname or by shortening" {
  expect last_pick("Auburn=Tigers, Clemson=Tigers, >Tigers") == :ambiguous([0, 1])
  expect last_pick("Auburn=Tigers, Tigers United, >Tigers") == :ambiguous([0, 1])
  expect last_pick("Kansas=Kan, Kansas St., >Kan") == :ambiguous([0, 1])
  expect last_pick("Kansas=Kansas, Kansas St., >Kansas") == :clear(0)
}

test "a nickname is compared only with those on the feeding lines" {
  expect last_pick("Auburn=Tigers, Duke, >Duke, Iowa, >Tigers") == :unknown
  expect last_pick("Auburn=Tigers, Duke, >Duke, Clemson=Tigers, >Tigers") == :clear(3)
  expect last_pick("Auburn=Tigers, Akron, >A, Iowa, >Tigers") == :clear(0)
}
