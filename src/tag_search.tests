// Searching for a cow by her tag as it's printed, on Cows and at a visit.
import test_tabs { BrowserTab, css }
import server/scenarios
import ./fixtures { new_farm }
import ./main { play }

fn search(tab: BrowserTab, text: Str) -> List<Text> {
  tab.type(css("input[type=search]"), text)
  tab.texts(css("tbody a.tag")).sorted()
}

test "a search for 042 finds cow 42, and one for 01 still finds Pen 01" with scenarios, test_tabs {
  play(() => {
    farm = new_farm()
    farm.move("042 5", farm.add_pen("Pen 01"), "2026-01-01")
    visit = farm.examine("2026-06-01", ["042", "5"])
    tab = farm.farmer.open_tab("/")
    for screen in ["visits/{visit}", "cows"] {
      tab.visit("/farms/{farm.id}/{screen}")
      for typed in ["042", "0042", "42"] { expect search(tab, typed) == ["42"] }
    }

    expect search(tab, "01") == ["42", "5"]
  })
}

const herd: List<Text> = ["0", "4", "40", "42", "142", "1042", "B042", "04-2"]

// A word finds the text that has it, and the cow whose number it is.
fn is_found(tag: Str, other_text: Str, word: Str) -> Bool {
  "{tag} {other_text}".lower_ascii().contains(word) or word.to_int() is some(n) and tag == "{n}"
}

test "a search finds just the cows that each of its words is in or stands for"
    with scenarios, test_tabs {
  set_time_limit(2m)
  is_at_visit = each(false, true)
  play(() => {
    farm = new_farm()
    farm.move(herd[..4].join(" "), farm.add_pen("Pen 004"), "2026-01-01")
    farm.move(herd[4..].join(" "), farm.add_pen("Yard"), "2026-01-01")
    visit = farm.examine("2026-06-01", herd.map(tag => tag[..]))
    farm.correct("2026-06-01", "142", note: "Block 0040")
    tab = farm.trimmer.open_tab(
      "/farms/{farm.id}/{if is_at_visit { "visits/{visit}" } else { "cows" }}"
    )
    numbers = ["", "0", "00"].flat_map(zeros => [0, 4, 40, 42, 142].map(n => "{zeros}{n}"))
    for typed in numbers + ["b042", "04-2", "pen 042", "yard 042", "0142 block", "0042 42", ""] {
      var found = List<Text>()
      for i, tag in herd {
        note = if tag == "142" { "Block 0040" } else { "" }
        other_text = if is_at_visit { note } else if i < 4 { "Pen 004" } else { "Yard" }
        if typed.split(' ').list().all(word => is_found(tag, other_text, word)) {
          found.push(copy tag)
        }
      }

      expect (typed, search(tab, typed)) == (typed, found.sorted())
    }
  })
}
