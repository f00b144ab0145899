import test_tabs { open_tab }
import ../helpers { save, text_of }

with test_tabs

test "the title suggests the first meet with no star in any weather, or else the Grand Final" {
  (earned, meet) = each(
    (`{}`, "Club Night"),
    (`{"club_night-stormy": 1, "grand_final": 3}`, "County Championships"),
    (`{"club_night-stormy": 1, "grand_final": 3, "county-windy": 2}`, "Grand Final"),
  )

  tab = open_tab("/")
  save(tab, `{"stars": ` + earned + `}`)
  tab.reload()
  expect text_of(tab, ".is-suggested strong") == meet
}
