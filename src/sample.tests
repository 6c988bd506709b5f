import test_tabs { css }
import server/scenarios { checkpoint, wait }
import ./account { signed_in }
import ./helpers { letters_to }
import ./main { play }
import ./people { invited }

test "only an admin loads the sample, once, and nobody else is mailed about it"
    with scenarios, test_tabs {
  play(() => {
    (mia, admin) = (invited("mia", :manager).0, signed_in("admin"))
    expect not mia.send(Server.sample.may_load())
    expect mia.send(Server.sample.load()) fails e and e.kind is :forbidden

    (tab, since) = (admin.open_tab("/"), checkpoint())
    tab.click("Load sample data")
    wait(1m)

    // Three pallets of six are aboard the delayed ship, less the box that was found elsewhere.
    // All eleven made-up senders have a box there, and so does the admin. That box and the six
    // others on PAL-07 are overdue.
    expect tab.texts(css(".stats dd")) == ["1", "17", "12", "1", "7"]
    expect since.outgoing_calls("MAIL").size == 3 and since.outgoing_calls("MAIL admin@").size == 3
    expect not tab.is_visible("Load sample data")
    expect admin.send(Server.sample.load()) fails e
      and e.message.starts_with("There's cargo already")

    // The typhoon adds eight days to the first, and the inspection three to the second.
    tab.click("My boxes")
    expect tab.texts(css(".arrival")) == [
      "Expected on Mar 21, 2027",
      "Expected on Mar 29, 2027",
      "Overdue: was expected on Feb 27, 2027",
      "Delivered on Jan 25, 2027, 9:00 AM",
    ]
  })
}

test "the example in README.md goes as it says" with scenarios, test_tabs {
  play(() => {
    tab = signed_in("admin").open_tab("/")
    tab.click("Load sample data")
    wait(1m)
    since = checkpoint()
    tab.click("Notice 3")
    expect tab.is_visible("Waiting for a berth at Long Beach")
    expect tab.texts(css(".stats dd")) == ["12", "11"]
    others = tab.texts(css("tbody .code")).filter(code => code != "BB-1023")
    expect others.size == 11

    tab.click("Release")
    tab.click("Release it")
    tab.click("Notices")
    expect tab.texts(css(".stats dd")) == ["2", "29", "12", "0", "7"]

    tab.click("My boxes")
    expect tab.texts(css("[aria-label='Box BB-1023'] .badge")) == ["Delayed about 4 days"]
    expect tab.texts(css(".affects"))[0] == "This affects your box BB-1023 for Tito Boy."
    expect not others.any(code => tab.screen().contains(code))

    [letter] = letters_to("admin", since) else panic("not one")
    expect letter[0] == "Delay: Waiting for a berth at Long Beach"
    expect letter[1] == "This affects your box BB-1023. It is expected on 2 April 2027."
    expect since.outgoing_calls("MAIL").size == 1
  })
}
