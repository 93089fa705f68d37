"""Run by test/old_data.sh.

before_offers.tar.gz is the data folder of the last release that had no offers, and no camps
either. In it, Ann has logged 10 km of Dunes, and given Mum a pass. There are also accounts at
émile@example.com, bo@exämple.com and cy@xn--exmple-cua.com.
"""
import pathlib
import sys

from built_server import after, serving

with serving(sys.argv[1], pathlib.Path(__file__).with_name("before_offers.tar.gz")) as person:
    mum = person("mum@example.com", has_account=True)
    [card] = mum.call("following/all")
    assert (card["name"], card["glance"]["latest"]["at"]) == ("Dunes", after(100)), card
    assert mum.call("offers/list") == []

    # These are the figures that the last release with no camps gave.
    diary = mum.call("following/one", race_id=card["race_id"])["diary"]
    assert [marker.get("camp") for marker in diary["setup"]["markers"]] == [None] * 3
    [split] = diary["progress"]["splits"]
    assert (split["running"], split["pace"], split["average_pace"]) == (100, 600, 600), split
    assert diary["progress"]["finish"] == {"estimated": after(300)}

    for address in ["émile@example.com", "bo@exämple.com", "cy@exämple.com", "cy@xn--exmple-cua.com"]:
        assert person(address, has_account=True).call("account/my_name")
