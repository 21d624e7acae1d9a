import test_tabs { BrowserTab, css }
import server/scenarios { stored_rows }
import ./fixtures { new_farm, rows, TestFarm }
import ./main { play }

pub fn csv_file(text: Str) -> Upload<500_000> {
  Upload { client_file_name: "moves.csv", client_content_type: "text/csv", bytes: copy text.bytes }
}

pub fn import_moves(farm: TestFarm, text: Str) -> Int {
  farm.farmer.send(Server.move_import.upload(farm.id, csv_file(text)))
}

test "a farmer imports a spreadsheet, and importing it again adds nothing"
    with scenarios, test_tabs {
  play(() => {
    willow = new_farm()
    _ = (willow.add_pen("Dry"), willow.add_pen("Fresh"))
    sheet =
      "\u{feff}DATE;Yield;Tag;Pen\r\n2027-01-01;0;007;dry\r\n;;;\r\n2027-02-01;31;7; Fresh\r\n"
    tab = willow.farmer.open_tab("/farms/{willow.id}/moves")
    tab.click("Import")
    tab.add_file("moves.csv", "text/csv", sheet)
    tab.drop_files(css(".drop-zone p"), ["moves.csv"])
    expect tab.is_visible("Imported 2 new moves.")
    expect rows(tab, "Moves")
      == ["Feb 1, 2027 | Fresh | 7 | ann | Undo", "Jan 1, 2027 | Dry | 7 | ann | Undo"]
    expect import_moves(willow, sheet) == 0
  })
}

const one_at_a_time = "Drop one file at a time. Nothing was imported."

fn open_import(farm: TestFarm) -> BrowserTab {
  tab = farm.farmer.open_tab("/farms/{farm.id}/moves")
  tab.click("Import")
  tab
}

test "two files are refused together, and imported one at a time" with scenarios, test_tabs {
  play(() => {
    willow = new_farm()
    _ = (willow.add_pen("A"), willow.add_pen("B"))
    _ = willow.examine("2026-06-01", ["7"])
    october = willow.examine("2026-10-01", ["7 sole-ulcer LH"])
    tab = open_import(willow)
    tab.add_file("jan.csv", "text/csv", "Tag,Pen,Date\n7,A,2026-01-01\n8,A,2026-01-01")
    tab.add_file("feb.csv", "text/csv", "Tag,Pen,Date\n7,B,2026-02-01")
    tab.drop_files(css(".drop-zone p"), ["jan.csv", "feb.csv"])
    expect not tab.is_visible("Imported 2 new moves.") and stored_rows("moves").is_empty()
    expect tab.has_text(css("dialog"), one_at_a_time)

    tab.drop_files(css(".drop-zone p"), ["jan.csv"])
    expect tab.is_visible("Imported 2 new moves.")
    tab.click("Import")
    expect not tab.is_visible(one_at_a_time)
    tab.drop_files(css(".drop-zone p"), ["feb.csv"])
    tab.visit("/farms/{willow.id}/visits/{october}")
    expect tab.texts(css(".case small")) == ["in B on Jul 23"]
  })
}

test "one bad line is named, and nothing is imported" with scenarios {
  play(() => {
    willow = new_farm()
    _ = (willow.add_pen("Dry"), willow.add_pen("Fresh"))
    mistakes = [
      ("2,Wet,2027-01-01", "There's no pen called “Wet”."),
      ("2,Dry,1/2/2027", "Write the date as 2027-01-31."),
      ("2,Dry,2027-04-01", "That day hasn't come yet."),
      (",Dry,2027-01-01", "A tag is up to 20 letters, digits or hyphens."),
      (
        "1,Fresh,2027-01-01",
        "Cow 1 already moved to Dry that day. If that's wrong, undo it first.",
      ),
      ("2,\"Dry", "That can't be read as CSV."),
    ]

    for (line, message) in mistakes {
      expect import_moves(willow, "tag,pen,date\n1,Dry,2027-01-01\n{line}") fails e
        and e.message == "Line 3: {message} Nothing was imported."
    }

    for text in ["", "1,Dry,2027-01-01"] {
      expect import_moves(willow, text) fails e and e.message.starts_with("The first line")
    }

    expect stored_rows("moves").is_empty() and stored_rows("cows").is_empty()
  })
}

test "the largest file that's allowed is imported whole" with scenarios {
  set_time_limit(2m)
  play(() => {
    willow = new_farm()
    _ = willow.add_pen("A")
    var text = "tag,pen,date\n"
    for line in 0..26_315 {
      text.add("{10_000 + line % 20_000},A,2027-01-0{1 + line / 20_000}\n")
    }

    expect 499_980 < text.size <= 500_000
    expect import_moves(willow, text) == 26_315
  })
}

test "a file with two columns called Pen is refused" with scenarios {
  play(() => {
    willow = new_farm()
    _ = (willow.add_pen("Dry"), willow.add_pen("Fresh"))
    expect import_moves(willow, "Tag,Pen,Date,Pen\n1,Dry,2027-01-01,Fresh") fails e
      and e.message == "The first line has to name the columns Tag, Pen and Date, once each."
  })
}

type Drop = good_file | bad_file | two_files

// The network is slow, so the second drop comes while a first file is still being sent.
test "every file that's dropped is imported, or else the page says why not"
    with scenarios, test_tabs {
  set_time_limit(2m)
  drops = [each(Drop.bad_file, Drop.good_file), each(Drop.all)]
  play(() => {
    willow = new_farm()
    _ = willow.add_pen("A")
    tab = open_import(willow)
    tab.add_file("other.csv", "text/csv", "Tag,Pen,Date\n9,A,2026-01-01")
    tab.set_network(:late_request(5s))
    for i, drop in drops {
      pen = if drop is :bad_file { "Pen {i}" } else { "A" }
      tab.add_file("{i}.csv", "text/csv", "Tag,Pen,Date\n{i},{pen},2026-01-01")
      names: List<Str> = if drop is :two_files { ["{i}.csv", "other.csv"] } else { ["{i}.csv"] }
      tab.drop_files(css(".drop-zone p"), names)
    }

    test_tabs.wait(20s)
    expect stored_rows("moves").size == drops.count(it => it is :good_file)
    if drops.all(it => it is :good_file) { expect tab.count(css("dialog")) == 0 }
    for i, drop in drops {
      if drop is :bad_file { expect tab.has_text(css("body"), "no pen called “Pen {i}”") }

      if drop is :two_files { expect tab.has_text(css("dialog"), one_at_a_time) }
    }
  })
}
