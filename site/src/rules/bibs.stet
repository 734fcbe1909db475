// How people refer to a runner: by the number on their bib, and by a made-up name.

const first_names: List<Text> = [
  "Amara", "Ben", "Carmen", "Dev", "Elif", "Femi", "Greta", "Hugo", "Ines", "Jonas", "Keiko",
  "Luis", "Maeve", "Nikhil", "Olga", "Pavel", "Quinn", "Rosa", "Samir", "Tove", "Uma", "Viktor",
  "Wanjiru",
]

const last_names: List<Text> = [
  "Abara", "Berg", "Costa", "Doyle", "Eze", "Farah", "Gill", "Haas", "Ito", "Jensen", "Kovac",
  "Lund", "Mensah", "Novak", "Ortiz", "Park", "Rao", "Silva", "Tran", "Usman", "Vega", "Walsh",
  "Xu", "Young", "Zaman", "Moreau", "Okafor", "Reyes", "Sato",
]

pub fn bib_of(runner: Int) -> Int { runner + 1 }

pub fn runner_with(bib: Str, entrants: Int) -> Int? {
  number = try bib.trim().to_int()
  if 1 <= number <= entrants { number - 1 } else { none }
}

pub fn name_of(runner: Int) -> Text {
  "{first_names[runner * 7 % first_names.size]} {last_names[runner * 11 % last_names.size]}"
}

expect runner_with(" 50 ", 50) == 49 and bib_of(49) == 50
expect ["0", "51", "-1", "", "ten"].all(bib => runner_with(bib, 50) is none)
