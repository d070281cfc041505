// Phone links as the screens draw them. site/src/phone_link.tests tries the rule itself.
import test_tabs { css }
import server/scenarios
import ../share/details { Details, Phone }
import ../share/terms { spread }
import ./main { play }
import ./team { answering, new_team, record }

with scenarios

test "a phone link dials the customer's number, and one that's unclear is only shown"
    with test_tabs {
  set_time_limit(120s)
  play(() => {
    ann = new_team().ann
    tab = ann.open_tab("/")
    typed: List<(Phone, Text?)> = [
      ("555 0100", "tel:5550100"),
      ("555 0100, 9-5", "tel:5550100"),
      ("After 5: 555 0100", "tel:5550100"),
      ("+44 (0)20 7946 0958", "tel:+442079460958"),
      ("Cell: +1 (555) 010-2217, after 5", "tel:+15550102217"),
      ("555 0100, 0900-1700", "tel:5550100"),
      ("555 0100, gate code: 12345678", "tel:5550100"),
      ("Cell: 555 0100, after 5", "tel:5550100"),
      ("Line 2: 555 0100, 9-5", "tel:5550100"),
      ("212 555 0100, fax: 1 212 555 0199", "tel:2125550100"),
      ("1 312 555 0100", "tel:13125550100"),
      ("ask Ann, 9-5", none),
      ("Ann, 555 0100", none),
      ("555 0100 555 0199", none),
      ("+1 312 555 0100 555 0199", none),
      ("555 0100 / 555 0199", none),
      ("555 0100 (9am-5pm)", none),
      ("555 0100 ext: 12", none),
      ("555 0100 5:30", none),
      ("1-800-FLOWERS", none),
      ("Ask Bob", none),
    ]
    for (phone, dialed) in typed {
      id = record(ann, spread("Abbot", [2]), Details { phone })
      for address in ["/calls", "/quotes/{id}"] {
        tab.visit(address)
        link = css("a[href^='tel:']")
        expect tab.is_visible(phone)
        expect dialed == if tab.count(link) == 0 { none } else { tab.attribute(link, "href") }
      }

      ann.send(answering(ann, id, :declined))
    }
  })
}
