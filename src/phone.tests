// These lay the page out in a real browser.
import calls { Edit }
import test_tabs { css }
import server/scenarios
import ../share/report { ReportNote }
import ./helpers/requests { reporting }
import ./helpers/screens { at_ramp, width_box }
import ./helpers/sites { new_office }
import ./helpers/users { signed_in, surveyor, wheelchair }
import ./main { play }
import ./my_limits

with scenarios, test_tabs

test "an admin's links are all on the screen and apart, whichever way up the phone is" {
  play(() => {
    tab = signed_in("admin").open_tab("/to-measure")
    for width in [320, 390, 667, 740, 770, 844, 932, 1090] {
      tab.resize(width, 600)
      links = tab.bounding_boxes(css(".shell > header a"))
      expect links.size == 8
      for i, link in links {
        expect link.x >= 0.0 and link.x + link.width <= F64(width) and link.y >= 0.0
        expect not links[..i].any(other => other.overlaps(link))
      }
    }
  })
}

test "the screens and forms for reports fit a small phone, even with the longest note" {
  play(() => {
    (office, admin) = (new_office(surveyor("otieno")), signed_in("admin"))
    _ = admin.send(Server.my_limits.save(Edit.of(none, some(wheelchair))))
    admin.send(
      reporting(office.door, :not_as_measured, note: ReportNote.of("W".repeat(300)) else never)
    )
    tab = admin.open_tab("/")
    tab.resize(320, 600)
    expect not tab.overflows_horizontally(css("html"))
    tab.click("Office")
    expect not tab.overflows_horizontally(css("html"))
    tab.click(css(".destinations strong", text: "Counter"))
    expect not tab.overflows_horizontally(css("html"))
    tab.click("Report Door")
    expect not tab.overflows_horizontally(css("dialog"))
    tab.click("Cancel")

    for link in ["Door", "My reports", "To settle"] {
      tab.click(link)
      expect not tab.overflows_horizontally(css("html"))
    }

    expect tab.bounding_box(css(".reports")).width > 250.0
    tab.click("Settle Door, Office")
    expect not tab.overflows_horizontally(css("dialog"))
  })
}

test "Save all is below the boxes on a small phone, and brings a refused box and its reason into sight" {
  play(() => {
    (tab, _) = at_ramp()
    tab.resize(320, 600)
    (card, button) = (tab.bounding_box(css("#card-slope")), tab.bounding_box("Save all"))
    expect button.y >= card.y + card.height and button.x + button.width <= 320.0

    tab.type(width_box, "950")
    tab.click("Save all")
    (box, reason) =
      (tab.bounding_box(css("#card-width .input")), tab.bounding_box(css(".field-error")))
    expect box.y >= 60.0 and reason.y >= box.y + box.height and reason.y + reason.height <= 500.0
    expect not tab.overflows_horizontally(css("html"))
  })
}
