import test_tabs
import server/scenarios
import ./main { play }
import ./report { worked_example }

test "a farmer downloads the findings that the report covers" with scenarios, test_tabs {
  play(() => {
    farm = worked_example()
    tab = farm.farmer.open_tab("/farms/{farm.id}?visits=last-1")
    tab.click("Download")
    expect tab.downloads()[0].text().replace("\u{feff}", "").lines() == [
      "Examined on,Cow,Problem,Foot,Case,Look-back date,Pen back then,Note,Not lifted",
      "2027-03-01,1,Sole ulcer,Left hind,New,2026-12-21,Dry,,",
      "2027-03-01,2,Sole ulcer,Left hind,New,2026-12-21,Fresh,,",
      "2027-03-01,2,Sole ulcer,Right hind,New,2026-12-21,Fresh,,",
      "2027-03-01,3,Foot rot,Left front,New,2027-02-22,Fresh,,",
      "2027-03-01,3,Sole ulcer,Left hind,Lingering,2026-12-21,Dry,,",
      "2027-03-01,4,Sound,,,,,,",
      "2027-03-01,5,Sole ulcer,Right hind,First exam,2026-12-21,Dry,,",
      "2027-03-01,6,Sole ulcer,Right hind,New,2026-12-21,No known pen,,",
      "2027-03-01,7,Sound,,,,,,",
    ]
  })
}
